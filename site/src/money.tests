import messages
import ../../share/amounts { Amount }
import ../../share/book { Book }
import ../../share/currencies { Decimals }

with Intl = messages.English {}

fn trip_with(home: Decimals, foreign: Decimals) -> TripView {
  TripView {
    id: "paris",
    name: "Paris",
    home: Currency { code: "USD", name: "US dollar", decimals: home },
    foreign: Currency { code: "EUR", name: "Euro", decimals: foreign },
    travelers: [],
    invite_code: "",
    holder: 0,
    book: Book {},
    me: 0,
    is_holder: true,
    changeable: [],
    acts_for: [],
  }
}

test "a rate as it's written turns the cost into the cash, to one part in a thousand" (
  got: Amount,
  paid: Amount,
  home: Decimals,
  foreign: Decimals,
) {
  shown = rate(trip_with(home, foreign), got, paid)
  number = shown.replace("$1 = €", "").replace(",", "").to_float() else panic("it's a number")
  bought = F64(paid) / F64(10.pow(home)) * number * F64(10.pow(foreign))
  expect 0.999 <= bought / F64(got) <= 1.001
}
