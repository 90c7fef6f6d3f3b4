// A trip as it's saved. It's all one row, since each rule about money looks at the whole of it.
import ../share/book { Book, TravelerId }
import ../share/currencies { Currency }

// A form shows the message that follows each `where`.
pub type PersonName = Text
  where not it.is_blank() and it.char_count() <= 40, "Enter a name of up to 40 characters."

pub type TripName = Text
  where not it.is_blank() and it.char_count() <= 60, "Name the trip, in up to 60 characters."

pub data Traveler {
  name: PersonName,
  account: Text? = none,  // This is none for someone who has only been added by name.
  has_left: Bool = false,
}

pub data Trip {
  name: TripName,
  home: Currency,
  foreign: Currency,
  travelers: List<Traveler>,
  invite_code: Text,  // The secret part of the link to join by.
  holder: TravelerId = 0,
  book: Book = Book {},
}

// Returns none if the account isn't on this trip, or has left it.
pub fn Trip.traveler_with(self, account: Str) -> TravelerId? {
  @travelers.find_where(traveler => traveler.account == account and not traveler.has_left)
}

// Whether the account can act as this traveler.
pub fn Trip.signs_in_as(self, account: Str, id: TravelerId) -> Bool {
  @travelers.get(id) is some(traveler) and traveler.account == account and not traveler.has_left
}

// Whether the account was this traveler, until they left or were removed.
pub spec fn Trip.has_gone_as(self, account: Str, id: TravelerId) -> Bool {
  @travelers.get(id) is some(traveler) and traveler.account == account and traveler.has_left
}

pub fn Trip.holder_name(self) -> Str { @travelers[@holder].name }

pub fn Trip.can_sign_in(self, id: TravelerId) -> Bool {
  @travelers.get(id) is some(traveler) and traveler.account is not none and not traveler.has_left
}
