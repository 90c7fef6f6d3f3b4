import server/scenarios
import ./group { february, to_japan }
import ./main { play }
import ./travelers
import ./trips

with scenarios

const airport = ExchangeForm { date: february(20), cash: "10000", cost: "80.00" }

test "only its contributor can correct or remove an exchange, and not even the holder" {
  play(() => {
    japan = to_japan()
    id = japan.bo.send(Server.exchanges.record(japan.id, airport))
    correcting = Server.exchanges.correct(japan.id, id, Edit.of(airport, ExchangeForm {
      ..airport,
      cost: "78,5",
    }))

    removing = Server.exchanges.remove(japan.id, id, Seen.of(japan.trip().book.exchanges[id]))
    refusal = "Only Bo can change this exchange, since they made it."
    for other in [japan.ann, japan.cy] {
      expect other.send(correcting) fails e and e.message == refusal
      expect other.send(removing) fails e and e.message == refusal
    }

    expect japan.bo.send(correcting).cost == "78.50"
    expect japan.bo.send(removing) fails e and e.code == "changed_elsewhere"
    japan.bo.send(Server.exchanges.remove(japan.id, id, Seen.of(japan.trip().book.exchanges[id])))
    expect japan.trip().book.is_empty()
  })
}

test "an exchange needs real amounts, and a day that has come" {
  play(() => {
    japan = to_japan()
    expect japan.exchange(japan.bo, 20, "0", "80") fails e
      and e.message.contains("in JPY such as 1250,")
    expect japan.exchange(japan.bo, 20, "100", "-1") fails e
      and e.message.contains("in USD such as 12.50,")
    next_week = ExchangeForm { ..airport, date: february(28).plus_days(7) else never }
    expect japan.bo.send(Server.exchanges.record(japan.id, next_week)) fails e
      and e.message == "That day hasn't come yet."
  })
}

test "the holder can't make someone's cash vanish with the trip, or give it to another" {
  play(() => {
    japan = to_japan()
    _ = japan.exchange(japan.bo, 20, "10000", "80")
    expect japan.ann.send(Server.trips.delete(japan.id)) fails e and e.message.contains("has money")
    expect japan.ann.send(Server.travelers.free_name(japan.id, 1)) fails e
      and e.message.contains("put cash in")
  })
}
