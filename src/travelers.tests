import test_tabs { css, open_tab }
import unicode
import server/scenarios { becomes_true }
import ./account { join_by_form, joined }
import ./group { to_japan }
import ./main { play }
import ./trips

with scenarios

test "someone with no account follows the link, and takes the name that's waiting" with test_tabs {
  play(() => {
    japan = to_japan()
    ann = japan.open(japan.ann, "/travelers")
    ann.type("Their name", "Di")
    ann.click("Add")
    expect ann.texts(css(".travelers small")) == ["You", "Joined", "Joined", "Hasn't joined yet"]

    ann.click("Copy link")
    path = "/join/{japan.id}/{japan.trip().invite_code}"
    expect ann.copied() is some(link) and link.starts_with("http") and link.ends_with(path)

    di = open_tab(path, browser: "phone")
    expect di.has_text(css(".alert"), "You've been invited")
    join_by_form(di, "Diana")
    di.click("I'm Di")
    expect di.address().starts_with("/trips/{japan.id}")
    expect becomes_true(15s, () => not ann.is_visible("Hasn't joined yet"))
    expect ann.texts(css(".travelers strong")) == ["Ann", "Bo", "Cy", "Di"]
  })
}

test "a newcomer can't take the name of someone who has joined" with test_tabs {
  play(() => {
    japan = to_japan()
    tab = joined("Bob").open_tab("/join/{japan.id}/{japan.trip().invite_code}")
    tab.type("Your name on this trip", "bo")
    tab.click("Join the trip")
    expect tab.is_visible("This trip already has someone called bo. Add an initial.")
    tab.type("Your name on this trip", "Bo K")
    tab.click("Join the trip")
    expect japan.trip().travelers.map(it => it.name) == ["Ann", "Bo", "Cy", "Bo K"]
  })
}

test "nobody joins under a name that's drawn just like another's, or isn't drawn at all" {
  play(() => {
    (japan, mal) = (to_japan(), joined("Mal"))
    japan.ann.send(Server.travelers.add(japan.id, "Di K"))
    joined("Di").send(Server.travelers.join(japan.id, japan.trip().invite_code, "Di K"))
    name = each("Di  K", "B\u{200b}o", "\u{202e}oB", "\u{200e}")
    expect mal.send(Server.travelers.join(japan.id, japan.trip().invite_code, name)) fails e
      and e.kind is :invalid
  })
}

// Every character that Unicode calls a space, a control or invisible.
fn undrawn_chars() -> List<Char> {
  var found = List<Char>()
  for code in 0..=0x10_ffff {
    c = Char.of(code) else continue
    if c.is_space() or unicode.is_default_ignorable(c) or unicode.category(c) is :control {
      found.push(c)
    }
  }

  found
}

test "no character that isn't drawn makes a new name, wherever it's put" {
  var listed: List<Traveler> = [Traveler { name: "Di K", account: "di" }]
  for c in undrawn_chars() {
    for name in ["{c}Di K", "Di{c} K", "Di K{c}", if c.is_space() { "Di{c}K" } else { "D{c}i K" }] {
      expect find_or_add(edit listed, name) fails _
    }

    if PersonName.of("{c}") is some(name) { expect find_or_add(edit listed, name) fails _ }
  }
}

test "names that look different are different people, in any script" {
  var listed = List<Traveler>()
  for at, name in [
    "Anna",
    "Ann A",
    "Zoe",
    "Zoë ",
    "Zoe ❤\u{fe0f}",
    "葛\u{e0100}",
    "علی\u{200c}رضا",
  ] {
    expect find_or_add(edit listed, name) == at
  }
}

test "a waiting name can be taken even if an older trip has another that looks like it" {
  var listed: List<Traveler> = [
    Traveler { name: "Di K", account: "di" },
    Traveler { name: "Di  K" },
  ]
  expect find_or_add(edit listed, "Di  K") == 1
}

test "a name that was taken off the trip can't be joined under, until it's added again" {
  play(() => {
    (japan, newcomer) = (to_japan(), joined("Dinah"))
    japan.ann.send(Server.travelers.add(japan.id, "Di"))
    japan.ann.send(Server.travelers.remove(japan.id, 3))
    code = japan.trip().invite_code
    expect newcomer.send(Server.travelers.invitation(japan.id, code)).free_names.is_empty()

    joining = Server.travelers.join(japan.id, code, "Di")
    expect newcomer.send(joining) fails e and e.message.contains("was taken off this trip")
    japan.ann.send(Server.travelers.add(japan.id, "Di"))
    newcomer.send(joining)
    expect newcomer.send(Server.trips.one(japan.id)).me == 3
  })
}

test "joining twice adds nobody" {
  play(() => {
    japan = to_japan()
    japan.bo.send(Server.travelers.join(japan.id, japan.trip().invite_code, "Bo again"))
    expect japan.trip().travelers.size == 3
  })
}

test "a stranger can't see or join a trip without its link" {
  play(() => {
    (japan, mal) = (to_japan(), joined("Mal"))
    expect mal.send(Server.trips.one(japan.id)) fails e and e.kind is :not_found
    expect mal.send(Server.travelers.invitation(japan.id, "")) fails e and e.kind is :not_found
    expect mal.send(Server.travelers.join(japan.id, japan.id, "Mal")) fails e
      and e.kind is :not_found
  })
}

test "only the holder adds names, each once, until the trip is full" with test_tabs {
  play(() => {
    japan = to_japan()
    expect not japan.open(japan.bo, "/travelers").is_visible("Their name")
    expect japan.bo.send(Server.travelers.add(japan.id, "Di")) fails e
      and e.message == "Only Ann can do that, since they hold the purse."

    for number in 4..=30 {
      japan.ann.send(Server.travelers.add(japan.id, "Scout {number}"))
    }

    expect japan.ann.send(Server.travelers.add(japan.id, "scout 4")) fails e
      and e.message.contains("already has")
    expect japan.ann.send(Server.travelers.add(japan.id, "Di")) fails e
      and e.message.contains("more than 30")
  })
}

test "once the purse is handed on, only its new holder is in charge" with test_tabs {
  play(() => {
    japan = to_japan()
    tab = japan.open(japan.ann, "/travelers")
    tab.click("Options for Bo")
    tab.click("Hand over the purse")
    tab.click("Hand it over")
    expect japan.trip().holder == 1 and not tab.is_visible("Options for Cy")
    expect japan.ann.send(Server.travelers.hand_over_purse(japan.id, 0)) fails e
      and e.kind is :forbidden
  })
}

test "the purse is never left with someone who can't sign in" {
  play(() => {
    japan = to_japan()
    japan.ann.send(Server.travelers.add(japan.id, "Di"))
    japan.cy.send(Server.travelers.remove(japan.id, 2))
    for absent in 2..=4 {
      expect japan.ann.send(Server.travelers.hand_over_purse(japan.id, absent)) fails e
        and e.kind is :invalid
    }

    for leaving in [Server.travelers.remove(japan.id, 0), Server.travelers.free_name(japan.id, 0)] {
      expect japan.ann.send(leaving) fails e
        and e.message == "Hand the purse to someone else first."
    }
  })
}

test "someone who has gone needs a new link, and then comes back as themselves" with test_tabs {
  play(() => {
    japan = to_japan()
    old_code = japan.trip().invite_code
    expect japan.cy.send(Server.travelers.remove(japan.id, 1)) fails e and e.kind is :forbidden
    if each(true, false) {
      tab = japan.open(japan.bo, "/travelers")
      tab.click("Leave the trip")
      tab.click("Leave")
      expect tab.address() == "/"
    } else {
      tab = japan.open(japan.ann, "/travelers")
      tab.click("Options for Bo")
      tab.click("Remove from the trip")
      tab.click("Remove")
    }

    expect japan.bo.send(Server.trips.mine()).is_empty()
    expect japan.bo.send(Server.trips.one(japan.id)) fails e and e.kind is :not_found
    expect japan.bo.send(Server.travelers.join(japan.id, old_code, "Bo")) fails e
      and e.kind is :not_found
    japan.bo.send(Server.travelers.join(japan.id, japan.trip().invite_code, "Not Bo"))
    expect japan.bo.send(Server.trips.one(japan.id)).me == 1
  })
}

test "the holder frees a name that the wrong person took" {
  play(() => {
    japan = to_japan()
    expect japan.bo.send(Server.travelers.free_name(japan.id, 2)) fails e and e.kind is :forbidden
    japan.ann.send(Server.travelers.free_name(japan.id, 2))
    expect japan.cy.send(Server.trips.one(japan.id)) fails e and e.kind is :not_found
    invitation = Server.travelers.invitation(japan.id, japan.trip().invite_code)
    expect joined("Cyril").send(invitation).free_names == ["Cy"]
  })
}
