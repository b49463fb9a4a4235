// Leaf changes that take a while, as the batch goes on drying.
import server/scenarios { wait }
import ./scene { charge_form }
import ./test_rig { with_rig }

with scenarios

test "leaf that's moved for half an hour under warm air isn't taken for moisture" {
  (kind, gain, weights) = each(
    ("removed", -25.0, ["166.978", "140.697"]),
    ("rolled", -25.0, ["166.978", "140.697"]),
    ("added", 25.0, ["1590.629", "1340.272"]),
  )
  with_rig(rig => {
    rig.reports()
    for minute in 1..=100 {
      wait(1m)
      rig.water -= 0.003 * (rig.dry + rig.water)
      if 11 <= minute <= 40 { rig.gains(gain) }
      rig.reports()
      if minute == 40 and kind == "rolled" {
        expect rig.rolls(charge_form("r1", 750, rig.at(10))).status() == 200
      } else if minute == 40 {
        rig.records(kind, 750, 10, 40)
      } else if minute == 43 {
        expect "{rig.weight()}" == weights[0]
        expect (rig.planned().moisture_percent - 74.97).abs() <= 0.2
        expect 3.9 <= rig.drying_rate() <= 4.6
      }
    }

    expect "{rig.weight()}" == weights[1]
    expect (rig.planned().moisture_percent - 70.29).abs() <= 0.2
    expect rig.planned().warnings.is_empty()
  })
}

test "after a slow removal, a batch is at its target when the plan says that it's ready" {
  with_rig(rig => {
    rig.reports()
    rig.runs(60)
    for _ in 61..=90 {
      rig.dries()
      rig.gains(-700.0 / 30.0)
      rig.reports()
    }

    rig.records("removed", 700, 60, 90)
    while rig.planned().status != "ready" { rig.runs(1) }
    expect (rig.true_moisture() - 58.0).abs() <= 0.3
  })
}
