// What any change to a trip has to respect. `State.rules` applies these to the trip as it `was` and
// as it is `now`.
import ./saved_trip { Trip }

// Someone who is starting the trip or joining it only counts as a traveler afterward.
pub fn is_by_traveler(was: Trip?, now: Trip?, caller: Str) -> Bool {
  was?.traveler_with(caller) is not none or now?.traveler_with(caller) is not none
}
