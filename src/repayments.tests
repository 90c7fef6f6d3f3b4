import server/scenarios { TestClient }
import ./group { Group, february, to_japan }
import ./main { play }
import ./travelers

with scenarios

fn repay(japan: Group, recorder: TestClient, payer: Size, payee: Size) -> EntryId {
  details = RepaymentForm { payer, payee, date: february(28), amount: "10" }
  recorder.send(Server.repayments.record(japan.id, japan.trip().book.next_id, details))
}

test "only its two sides record or remove a repayment" {
  play(() => {
    japan = to_japan()
    expect repay(japan, japan.ann, 1, 2) fails e and e.kind is :forbidden
    removing = Server.repayments.remove(japan.id, repay(japan, japan.bo, 1, 2))
    expect japan.ann.send(removing) fails e and e.kind is :forbidden
    japan.cy.send(removing)
    expect japan.bo.send(removing) fails e and e.message == "That repayment has been removed."
  })
}

test "the holder stands in for someone who has no account" {
  play(() => {
    japan = to_japan()
    japan.ann.send(Server.travelers.add(japan.id, "Di"))
    expect repay(japan, japan.cy, 3, 1) fails e and e.kind is :forbidden
    _ = repay(japan, japan.ann, 3, 1)
  })
}

test "a repayment is between two people on the trip" {
  play(() => {
    japan = to_japan()
    for payee in [1, 3] {
      expect repay(japan, japan.bo, 1, payee) fails e and e.message.contains("two different people")
    }
  })
}
