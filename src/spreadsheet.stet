// A trip's entries as a spreadsheet. Each traveler has a column, which adds up to their balance.
import csv
import error
import time { Date }
import server/backend
import server/http { Request, SignedIn }
import server/sheets
import server/verbs { Verbs }
import ../share/amounts
import ../share/balances { Balance }
import ../share/book { Purchase }
import ../share/ledger
import ./access
import ./saved_trip { Trip }
import ./state { database }

pub fn add_route(edit router: backend.Router) {
  router.read(
    "GET /downloads/:trip_id",
    (caller: SignedIn<Text>, request: Request, trip_id: Str) => {
      database.read(request, db => {
        visit = access.visit(db, caller.id, trip_id) catch _ { fail error.not_found() }
        sheets.download("{visit.trip.name}.csv", sheet_for(visit.trip))
      })
    },
  )
}

// `effects` is what the entry does to each traveler's balance.
data Line { date: Date, kind: Text, what: Text, cash: Int, cost: Int, effects: List<Balance> }

fn sheet_for(trip: Trip) -> csv.Writer {
  var sheet = csv.Writer.for_people(',', [:general, :words, :words])
  headings: List<Text> = ["Date", "Kind", "What", trip.foreign.code, trip.home.code]
  sheet.write_row(headings + trip.travelers.map(it => Text(it.name)))
  for line in lines(trip).sorted_by(it => it.date) {
    (cash, cost) = (
      amounts.plain(line.cash, trip.foreign.decimals),
      amounts.plain(line.cost, trip.home.decimals),
    )
    cells: List<Text> = ["{line.date}", line.kind, line.what, cash, cost]
    sheet.write_row(cells + line.effects.map(it => amounts.plain(it.net(), trip.home.decimals)))
  }

  sheet
}

fn lines(trip: Trip) -> List<Line> {
  priced = ledger.price(trip.book) catch _ { panic("the rules keep every purchase covered") }
  count = trip.travelers.size
  var found = List<Line>()
  for lot in priced.lots {
    it = lot.exchange
    what = "{trip.travelers[it.contributor].name}'s cash"
    effects = balances.of_travelers(count, [], [])
    found.push(Line {
      date: it.date,
      kind: "Exchange",
      what,
      cash: it.cash,
      cost: it.cost,
      effects,
    })
  }

  for receipt in priced.receipts {
    Purchase { date, category, description: what, cash, .. } = receipt.purchase
    effects = balances.of_travelers(count, [receipt], [])
    found.push(Line { date, kind: category.label, what, cash, cost: receipt.cost, effects })
  }

  for _, it in trip.book.repayments {
    what = "{trip.travelers[it.payer].name} paid {trip.travelers[it.payee].name}"
    effects = balances.of_travelers(count, [], [it])
    found.push(Line { date: it.date, kind: "Repayment", what, cash: 0, cost: it.amount, effects })
  }

  found
}
