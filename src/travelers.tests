import test_tabs { css, open_tab }
import server/scenarios { becomes_true }
import ./account { join_by_form, joined }
import ./group { to_japan }
import ./main { play }
import ./trips

with scenarios

test "someone with no account follows the link, and takes the name that's waiting" with test_tabs {
  play(() => {
    japan = to_japan()
    ann = japan.open(japan.ann, "/travelers")
    ann.type("Their name", "Di")
    ann.click("Add")
    expect ann.texts(css(".travelers small")) == ["You", "Joined", "Joined", "Hasn't joined yet"]

    ann.click("Copy link")
    path = "/join/{japan.id}/{japan.trip().invite_code}"
    expect ann.copied() is some(link) and link.starts_with("http") and link.ends_with(path)

    di = open_tab(path, browser: "phone")
    join_by_form(di, "Diana")
    di.click("I'm Di")
    expect di.address().starts_with("/trips/{japan.id}")
    expect becomes_true(15s, () => not ann.is_visible("Hasn't joined yet"))
    expect ann.texts(css(".travelers strong")) == ["Ann", "Bo", "Cy", "Di"]
  })
}

test "a newcomer can't take the name of someone who has joined" with test_tabs {
  play(() => {
    japan = to_japan()
    tab = joined("Bob").open_tab("/join/{japan.id}/{japan.trip().invite_code}")
    tab.type("Your name on this trip", "bo")
    tab.click("Join the trip")
    expect tab.is_visible("This trip already has someone called bo. Add an initial.")
    tab.type("Your name on this trip", "Bo K")
    tab.click("Join the trip")
    expect japan.trip().travelers.map(it => it.name) == ["Ann", "Bo", "Cy", "Bo K"]
  })
}

test "joining twice adds nobody" {
  play(() => {
    japan = to_japan()
    japan.bo.send(Server.travelers.join(japan.id, japan.trip().invite_code, "Bo again"))
    expect japan.trip().travelers.size == 3
  })
}

test "a stranger can't see or join a trip without its link" {
  play(() => {
    (japan, mal) = (to_japan(), joined("Mal"))
    expect mal.send(Server.trips.one(japan.id)) fails e and e.kind is :not_found
    expect mal.send(Server.travelers.invitation(japan.id, "")) fails e and e.kind is :not_found
    expect mal.send(Server.travelers.join(japan.id, japan.id, "Mal")) fails e
      and e.kind is :not_found
  })
}

test "only the holder adds names, each once, until the trip is full" with test_tabs {
  play(() => {
    japan = to_japan()
    expect not japan.open(japan.bo, "/travelers").is_visible("Their name")
    expect japan.bo.send(Server.travelers.add(japan.id, "Di")) fails e
      and e.message == "Only Ann can do that, since they hold the purse."

    for number in 4..=30 {
      japan.ann.send(Server.travelers.add(japan.id, "Scout {number}"))
    }

    expect japan.ann.send(Server.travelers.add(japan.id, "scout 4")) fails e
      and e.message.contains("already has")
    expect japan.ann.send(Server.travelers.add(japan.id, "Di")) fails e
      and e.message.contains("more than 30")
  })
}
