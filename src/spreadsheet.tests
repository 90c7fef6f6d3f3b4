import test_tabs { css }
import server/scenarios
import ../share/forms { ClosingForm }
import ./account { joined }
import ./group { Group, after_three_days, all_changed_back, at_the_end, repay, some_of_each }
import ./main { play }

fn rows(japan: Group) -> List<Text> {
  sheet = japan.bo.get("/downloads/{japan.id}").body.replace("\u{feff}", "").replace(`"`, "")
  sheet.lines().map(line => Text(line))
}

test "the spreadsheet has every entry, and is only for the travelers" with scenarios, test_tabs {
  play(() => {
    japan = after_three_days()
    _ = repay(japan.bo, japan.id, payer: 0, payee: 1, 28, "40")
    link = "/downloads/{japan.id}"
    expect japan.open(japan.bo, "/history").attribute(css("a[download]"), "href") == link
    expect rows(japan) == [
      "Date,Kind,What,JPY,USD,Ann,Bo,Cy",
      "2027-02-20,Exchange,Bo's cash,10000,80.00,0.00,0.00,0.00",
      "2027-02-20,Transport,Train,4000,32.00,-16.00,16.00,0.00",
      "2027-02-21,Exchange,Cy's cash,24000,160.00,0.00,0.00,0.00",
      "2027-02-21,Food & drink,Dinner,9000,68.00,-22.67,25.34,-2.67",
      "2027-02-22,Exchange,Ann's cash,16000,100.00,0.00,0.00,0.00",
      "2027-02-22,Sights,Temple,1500,10.00,-10.00,0.00,10.00",
      "2027-02-28,Repayment,Ann paid Bo,0,40.00,40.00,-40.00,0.00",
    ]
    expect joined("Mal").get(link).status() == 404
  })
}

test "a closing has rows of its own, so each column adds up to a balance" with scenarios {
  play(() => {
    japan = at_the_end()
    japan.close(japan.ann, some_of_each())
    expect rows(japan)[4..] == [
      "2027-02-03,Food & drink,Dinner,6000,42.00,-14.00,28.00,-14.00",
      "2027-02-05,Closing,Left in the purse,19000,153.00,45.00,28.00,80.00",
      "2027-02-05,Closing,Ann took cash,7000,59.00,-59.00,0.00,0.00",
      "2027-02-05,Closing,Bo took cash,1000,7.00,0.00,-7.00,0.00",
      "2027-02-05,Closing,Changed back, and Cy has the money,10000,60.00,0.00,0.00,-60.00",
      "2027-02-05,Closing,Missing,1000,0.00,0.00,0.00,0.00",
      "2027-02-05,Closing,Loss,0,27.00,-9.00,-9.00,-9.00",
    ]

    japan.reopen(japan.ann)
    expect rows(japan).size == 5
    japan.close(japan.ann, ClosingForm { ..all_changed_back(), home_money: "154", sharers: [1, 2] })
    expect rows(japan)[7..] == ["2027-02-05,Closing,Gain,0,1.00,0.00,0.50,0.50"]
  })
}

test "the spreadsheet's columns follow the headcounts" with scenarios {
  play(() => {
    japan = at_the_end()
    japan.count_as(japan.ann, 1, 2)
    japan.count_as(japan.ann, 2, 3)
    _ = (japan.buy("Taxi", 4, "5000", [0, 1], :transport), japan.buy("Tea", 4, "500", [2]))
    expect rows(japan)[4..] == [
      "2027-02-03,Food & drink,Dinner,6000,42.00,-7.00,28.00,-21.00",
      "2027-02-04,Transport,Taxi,5000,36.00,-12.00,4.00,8.00",
      "2027-02-04,Food & drink,Tea,500,4.00,0.00,0.00,0.00",
    ]
    expect japan.nets() == [-19_00, 32_00, -13_00]

    japan.close(japan.ann, ClosingForm {
      ..all_changed_back(),
      changed_back: "13500",
      home_money: "83",
    })

    expect rows(japan).last() == "2027-02-05,Closing,Loss,0,30.00,-5.00,-10.00,-15.00"
  })
}

test "rows go by date and then by kind, and a description is never a formula" with scenarios {
  play(() => {
    japan = at_the_end()
    _ = repay(japan.ann, japan.id, payer: 0, payee: 1, 5, "4")
    _ = repay(japan.cy, japan.id, payer: 2, payee: 1, 2, "5")
    _ = japan.buy("=1+1", 5, "1000", [0])
    japan.close(japan.ann, ClosingForm {
      ..all_changed_back(),
      changed_back: "18000",
      home_money: "116",
    })

    expect rows(japan)[1..] == [
      "2027-02-01,Exchange,Bo's cash,10000,70.00,0.00,0.00,0.00",
      "2027-02-02,Exchange,Cy's cash,10000,80.00,0.00,0.00,0.00",
      "2027-02-02,Repayment,Cy paid Bo,0,5.00,0.00,-5.00,5.00",
      "2027-02-03,Exchange,Ann's cash,5000,45.00,0.00,0.00,0.00",
      "2027-02-03,Food & drink,Dinner,6000,42.00,-14.00,28.00,-14.00",
      "2027-02-05,Food & drink,'=1+1,1000,7.00,-7.00,7.00,0.00",
      "2027-02-05,Closing,Left in the purse,18000,146.00,45.00,21.00,80.00",
      "2027-02-05,Closing,Changed back, and Ann has the money,18000,116.00,-116.00,0.00,0.00",
      "2027-02-05,Closing,Loss,0,30.00,-10.00,-10.00,-10.00",
      "2027-02-05,Repayment,Ann paid Bo,0,4.00,4.00,-4.00,0.00",
    ]
    expect japan.nets() == [-98_00, 37_00, 61_00]
  })
}
