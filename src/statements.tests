import test_tabs { css }
import server/scenarios
import ../share/amounts
import ../share/forms { RepaymentForm }
import ../share/ledger { Day, Few }
import ./group { Group, bought, february, to_japan }
import ./main { play }
import ./purchases
import ./repayments
import ./travelers

with scenarios

// Some of Bo's cash has paid for a dinner, and Ann has removed him.
fn without_bo() -> Group {
  japan = to_japan()
  _ = (japan.exchange(japan.bo, 2, "10000", "70"), japan.dine())
  japan.ann.send(Server.travelers.remove(japan.id, 1))
  japan
}

type Who = Int where 0 <= it <= 2
type SomeSharers = List<Who> where 1 <= it.size <= 3

type Step =
  | exchange(who: Who, day: Day, cash: Few, cost: Few, is_accepted: Bool)
  | buy(day: Day, cash: Few, sharers: SomeSharers)
  | repay(payer: Who, payee: Who, amount: Few)

type Steps = List<Step> where it.size <= 12

// The server may refuse a purchase or a repayment.
fn take_step(japan: Group, step: Step) {
  clients = [japan.ann, japan.bo, japan.cy]
  match step {
    :exchange(who, day, cash, cost, is_accepted) => {
      if japan.trip().travelers[who].has_left { return }
      id = japan.record(clients[who], day, "{cash}", "{cost}")
      if who != 0 and is_accepted { japan.accept(id) }
    }
    :buy(day, cash, sharers) => {
      var details = bought("Tea", day, "{cash}")
      details.sharers = sharers.map(it => Size(it))
      _ = japan.ann.post_call(Server.purchases.record(japan.id, details))
    }
    :repay(payer, payee, amount) => {
      details = RepaymentForm { payer, payee, date: february(9), amount: "{amount}" }
      recorder = if payer == 1 { payee } else { payer }
      _ = clients[recorder].post_call(Server.repayments.record(japan.id, 1_000, details))
    }
  }
}

// The rate leaves odd cents, and the first purchase is one that Bo shares.
const opening: List<Step> = [:exchange(1, 2, 37, 11, true), :buy(2, 10, [0, 1, 2])]

fn with_bo_gone(before: Steps, is_removed: Bool, after: Steps) -> Group {
  japan = to_japan()
  for step in opening + before { take_step(japan, step) }
  remover = if is_removed { japan.ann } else { japan.bo }
  remover.send(Server.travelers.remove(japan.id, 1))
  for step in after { take_step(japan, step) }
  japan
}

// ## Through the page

test "whatever happens before and after Bo goes, he sees the balance that the others do" (
  before: Steps,
  is_removed: Bool,
  after: Steps,
) with test_tabs {
  set_time_limit(2m)
  play(() => {
    japan = with_bo_gone(before, is_removed, after)
    net = japan.nets()[1]
    standing = if net > 0 { "You're owed" } else if net < 0 { "You owe" } else { "You're even" }
    expect japan.bo.open_tab("/").texts(css(".trip-cards dl > :first-child > *"))
      == [standing, "${amounts.plain(net.abs(), 2)}"]
  })
}

test "someone who's removed finds what they're owed among their trips" with test_tabs {
  play(() => {
    tab = without_bo().bo.open_tab("/")
    expect tab.texts(css(".trip-cards h2, dt, dd"))
      == ["Japan", "You're owed", "$21.00", "Yours in the purse", "¥4,000"]
  })
}
