// Entries as their forms hold them. Amounts are text, since how one is read depends on the
// currency.
import calls
import time { Date }
import ./amounts { Amount, Total }
import ./book { Category, Closing, Description, Exchange, Place, Purchase, Sharers, TravelerId }
import ./currencies { Currency }

pub data ExchangeForm { date: Date, cash: Text = "", cost: Text = "", place: Place = "" }

pub fn ExchangeForm.new(exchange: Exchange, home: Currency, foreign: Currency) -> ExchangeForm {
  ExchangeForm {
    date: exchange.date,
    cash: amounts.plain(exchange.cash, foreign.decimals),
    cost: amounts.plain(exchange.cost, home.decimals),
    place: exchange.place,
  }
}

pub fn ExchangeForm.to_exchange(
  self,
  contributor: TravelerId,
  home: Currency,
  foreign: Currency,
) -> Exchange {
  (cash, cost) = (amount(@cash, foreign, "cash"), amount(@cost, home, "cost"))
  Exchange { contributor, date: @date, cash, cost, place: @place }
}

pub data PurchaseForm {
  description: Description,
  category: Category = :food,
  date: Date,
  cash: Text = "",
  sharers: Sharers,
}

pub fn PurchaseForm.new(purchase: Purchase, foreign: Currency) -> PurchaseForm {
  Purchase { description, category, date, cash, sharers } = purchase
  PurchaseForm { description, category, date, cash: amounts.plain(cash, foreign.decimals), sharers }
}

pub fn PurchaseForm.to_purchase(self, foreign: Currency) -> Purchase {
  // Just those who were ticked share it, and each only once.
  claim every traveler: TravelerId {
    if succeeds { result.sharers.has(traveler) == @sharers.has(traveler) }
  }

  claim if succeeds { result.sharers.all_distinct(it => it) }

  cash = amount(@cash, foreign, "cash")
  Purchase {
    description: @description,
    category: @category,
    date: @date,
    cash,
    sharers: once_each(@sharers),
  }
}

fn once_each(ticked: Sharers) -> Sharers {
  claim every traveler: TravelerId { result.has(traveler) == ticked.has(traveler) }
  claim result.all_distinct(it => it)

  var sharers = List<TravelerId>()
  for sharer in Set.of(ticked.sorted()) { sharers.push(sharer) }
  sharers
}

pub data ClosingForm {
  date: Date,
  taken: List<Text> = [],  // by traveler
  changed_back: Text = "",
  home_money: Text = "",
  keeper: TravelerId = 0,
  sharers: Sharers,
}

pub fn ClosingForm.to_closing(self, home: Currency, foreign: Currency) -> Closing {
  // Just those who were ticked share the loss, and each only once.
  claim every traveler: TravelerId {
    if succeeds { result.sharers.has(traveler) == @sharers.has(traveler) }
  }

  claim if succeeds { result.sharers.all_distinct(it => it) }

  var taken = List<Total>()
  for who, typed in @taken { taken.push(total(typed, foreign, "taken[{who}]")) }
  changed_back = total(@changed_back, foreign, "changed_back")
  home_money = total(@home_money, home, "home_money")
  if changed_back == 0 and home_money > 0 {
    fail calls.invalid(
      "Enter the cash that was changed back for that money.",
      field: "changed_back",
    )
  }

  if home_money == 0 and changed_back > 0 {
    fail calls.invalid("Enter the home money that the cash fetched.", field: "home_money")
  }

  Closing {
    date: @date,
    taken,
    changed_back,
    home_money,
    keeper: @keeper,
    sharers: once_each(@sharers),
  }
}

pub data RepaymentForm { payer: TravelerId, payee: TravelerId, date: Date, amount: Text }

pub fn amount(typed: Str, currency: Currency, field: Str) -> Amount {
  amounts.read(typed, currency.decimals) else {
    example = amounts.plain(1250, currency.decimals)
    fail calls.invalid(
      "Enter an amount in {currency.code} such as {example}, of up to nine digits.",
      field: field,
    )
  }
}

fn total(typed: Str, currency: Currency, field: Str) -> Total {
  amounts.read_total(typed, currency.decimals) else {
    example = amounts.plain(1250, currency.decimals)
    fail calls.invalid(
      "Enter an amount in {currency.code} such as {example}, of up to twelve digits.",
      field: field,
    )
  }
}
