import test_tabs { css }
import server/scenarios
import ../share/forms { RepaymentForm }
import ./account { joined }
import ./group { after_three_days, february }
import ./main { play }
import ./repayments

test "the spreadsheet has every entry, and is only for the travelers" with scenarios, test_tabs {
  play(() => {
    japan = after_three_days()
    repayment = RepaymentForm { payer: 0, payee: 1, date: february(28), amount: "40" }
    _ = japan.bo.send(Server.repayments.record(japan.id, 1, repayment))
    link = "/downloads/{japan.id}"
    expect japan.open(japan.bo, "/history").attribute(css("a[download]"), "href") == link
    expect japan.bo.get(link).body.replace("\u{feff}", "").replace(`"`, "").lines() == [
      "Date,Kind,What,JPY,USD,Ann,Bo,Cy",
      "2027-02-20,Exchange,Bo's cash,10000,80.00,0.00,0.00,0.00",
      "2027-02-20,Transport,Train,4000,32.00,-16.00,16.00,0.00",
      "2027-02-21,Exchange,Cy's cash,24000,160.00,0.00,0.00,0.00",
      "2027-02-21,Food & drink,Dinner,9000,68.00,-22.67,25.34,-2.67",
      "2027-02-22,Exchange,Ann's cash,16000,100.00,0.00,0.00,0.00",
      "2027-02-22,Sights,Temple,1500,10.00,-10.00,0.00,10.00",
      "2027-02-28,Repayment,Ann paid Bo,0,40.00,40.00,-40.00,0.00",
    ]
    expect joined("Mal").get(link).status() == 404
  })
}
