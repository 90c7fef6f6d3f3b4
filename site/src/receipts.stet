// How a purchase's price comes about.
import icons { Icon }
import ../../share/book { Category }
import ../../share/ledger { Receipt }
import ../../src/trips { TripView }
import ./money
import ./people

// Whose cash paid for it, and at what rates.
pub view Draws(trip: TripView, receipt: Receipt) {
  <DrawBar receipt={receipt}/>
  for draw in receipt.draws {
    exchange = trip.book.exchanges.get(draw.exchange_id) else continue
    <p class="line draw">
      <span class="dot person-{people.color(draw.contributor)}">
        "{money.cash(trip, draw.cash)} from {people.name(trip, draw.contributor)} "
        <small class="muted">"at {money.rate(trip, exchange.cash, exchange.cost)}"</small>
      </span>
      <span>{money.cost(trip, draw.cost)}</span>
    </p>
  }
  <p class="line total">"Cost at home" <strong>{money.cost(trip, receipt.cost)}</strong></p>
}

pub view DrawBar(receipt: Receipt) {
  <span class="bar" aria-hidden="true">
    for draw in receipt.draws {
      <span
        class="person-{people.color(draw.contributor)}"
        style.width="{money.percent(draw.cash, receipt.purchase.cash)}%"
      ></span>
    }
  </span>
}

pub view CategoryIcon(category: Category) {
  <span class="category-icon">
    match category {
      :food => <Icon name={icons.utensils}/>
      :transport => <Icon name={icons.train_front}/>
      :lodging => <Icon name={icons.bed_double}/>
      :sights => <Icon name={icons.landmark}/>
      :shopping => <Icon name={icons.shopping_bag}/>
      :other => <Icon name={icons.receipt_text}/>
      :handed_out => <Icon name={icons.hand_coins}/>
    }
  </span>
}
