// A trip's entries as a spreadsheet. Each traveler has a column, which adds up to their balance.
import csv
import error
import time { Date }
import server/backend
import server/http { Request, SignedIn }
import server/sheets
import server/verbs { Verbs }
import ../share/amounts
import ../share/balances { Balance }
import ../share/book { Purchase }
import ../share/closing_parts { ClosingPart }
import ../share/ledger { Ledger }
import ../share/leftovers { Reckoning }
import ./access
import ./saved_trip { Trip }
import ./state { database }

pub fn add_route(edit router: backend.Router) {
  router.read(
    "GET /downloads/:trip_id",
    (caller: SignedIn<Text>, request: Request, trip_id: Str) => {
      database.read(request, db => {
        visit = access.visit(db, caller.id, trip_id) catch _ { fail error.not_found() }
        sheets.download("{visit.trip.name}.csv", sheet_for(visit.trip))
      })
    },
  )
}

// `effects` is what the entry does to each traveler's balance.
data Line { date: Date, kind: Text, what: Text, cash: Int, cost: Int, effects: List<Balance> }

fn sheet_for(trip: Trip) -> csv.Writer {
  var sheet = csv.Writer.for_people(',', [:general, :words, :words])
  headings: List<Text> = ["Date", "Kind", "What", trip.foreign.code, trip.home.code]
  sheet.write_row(headings + trip.travelers.map(it => Text(it.name)))
  for line in lines(trip).sorted_by(it => it.date) {
    (cash, cost) = (
      amounts.plain(line.cash, trip.foreign.decimals),
      amounts.plain(line.cost, trip.home.decimals),
    )
    cells: List<Text> = ["{line.date}", line.kind, line.what, cash, cost]
    sheet.write_row(cells + line.effects.map(it => amounts.plain(it.net(), trip.home.decimals)))
  }

  sheet
}

fn lines(trip: Trip) -> List<Line> {
  priced = ledger.price_saved(trip.book)
  (count, headcounts) = (trip.travelers.size, trip.book.headcounts)
  var found = List<Line>()
  for lot in priced.lots {
    it = lot.exchange
    what = "{trip.travelers[it.contributor].name}'s cash"
    effects = balances.of_travelers(count, [], [], headcounts)
    found.push(Line {
      date: it.date,
      kind: "Exchange",
      what,
      cash: it.cash,
      cost: it.cost,
      effects,
    })
  }

  for receipt in priced.receipts {
    Purchase { date, category, description: what, cash, .. } = receipt.purchase
    effects = balances.of_travelers(count, [receipt], [], headcounts)
    found.push(Line { date, kind: category.label, what, cash, cost: receipt.cost, effects })
  }

  if leftovers.of_book(trip.book, priced) is some(reckoning) {
    found += closing_lines(trip, priced, reckoning)
  }

  for _, it in trip.book.repayments {
    what = "{trip.travelers[it.payer].name} paid {trip.travelers[it.payee].name}"
    effects = balances.of_travelers(count, [], [it], headcounts)
    found.push(Line { date: it.date, kind: "Repayment", what, cash: 0, cost: it.amount, effects })
  }

  found
}

// The first line credits what was left, and the others charge for what became of it.
fn closing_lines(trip: Trip, priced: Ledger, reckoning: Reckoning) -> List<Line> {
  Reckoning { closing, cash_left, cost_left, cost_taken, cash_missing, loss } = reckoning
  (date, count) = (closing.date, trip.travelers.size)
  parts = closing_parts.of(count, priced, reckoning, trip.book.headcounts)

  credits = parts.map(it => ClosingPart { left: it.left })
  var found: List<Line> = [closing_line(date, "Left in the purse", cash_left, cost_left, credits)]
  for who, cash in closing.taken {
    if cash == 0 { continue }
    charges = List.filled_by(count, id => ClosingPart {
      taken: if id == who { parts[id].taken } else { 0 },
    })

    found.push(
      closing_line(date, "{trip.travelers[who].name} took cash", cash, cost_taken[who], charges)
    )
  }

  if closing.changed_back > 0 {
    what = "Changed back, and {trip.travelers[closing.keeper].name} has the money"
    charges = parts.map(it => ClosingPart { home_money: it.home_money })
    found.push(closing_line(date, what, closing.changed_back, closing.home_money, charges))
  }

  if cash_missing > 0 {
    found.push(closing_line(date, "Missing", cash_missing, 0, List.filled(count, ClosingPart {})))
  }

  if loss != 0 {
    charges = parts.map(it => ClosingPart { loss: it.loss })
    found.push(closing_line(date, if loss < 0 { "Gain" } else { "Loss" }, 0, loss.abs(), charges))
  }

  found
}

fn closing_line(date: Date, what: Str, cash: Int, cost: Int, parts: [ClosingPart]) -> Line {
  Line {
    date,
    kind: "Closing",
    what,
    cash,
    cost,
    effects: parts.map(closing => Balance { closing }),
  }
}
