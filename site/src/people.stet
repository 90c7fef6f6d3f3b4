// How travelers are named and drawn. Each has a color, which marks their money on every screen.
import avatar { Avatar }
import ../../share/book { TravelerId }
import ../../src/trips { TripView }

// This many are defined in style.css, as the classes person-0 and so on.
const color_count = 8

pub fn color(id: TravelerId) -> Int { id % color_count }

pub fn name(trip: TripView, id: TravelerId) -> Text { trip.travelers[id].name }

// Names each of them once.
pub fn names(trip: TripView, ids: [TravelerId]) -> Text {
  var found = List<Text>()
  for id in Set.of(ids) { found.push(name(trip, id)) }
  found.join(", ")
}

pub view Face(trip: TripView, id: TravelerId) {
  <Avatar name={name(trip, id)} class="face person-{color(id)}" data-tip={name(trip, id)}/>
}

// This goes after a name, and draws nothing for someone who counts as 1.
pub view HeadcountMark(trip: TripView, id: TravelerId) {
  live headcount = trip.book.headcounts.get(id)

  if @headcount > 1 {
    " "
    <span class="badge headcount" data-tip="Counts as {@headcount} people">"×{@headcount}"</span>
  }
}
