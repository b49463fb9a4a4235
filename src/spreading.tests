// Batches that are recorded while their leaf is still being spread.
import server/scenarios { wait }
import ./leaf_change { Handling }
import ./reading { Reading }
import ./scene { start_shift }
import ./test_history { change, minute, outlook, reading_at, wither_of }
import ./test_rig { with_rig }
import ./units { Kilograms }

test "leaf that's still being spread isn't water gained" with scenarios {
  first_weight = each(900, 0)
  with_rig(rig => {
    start_shift(rig.officer, "r1", rig.loaded_at + 12h)
    for weight in first_weight..1000 by 100 {
      expect rig.controller.reports(Kilograms(weight)).status() == 200
      wait(1m)
    }

    for minute in (1000 - first_weight) / 100..=60 {
      expect 37.0 <= rig.reports() <= 40.0
      if minute == 30 {
        expect 1.3 <= rig.drying_rate() <= 1.5
        expect (rig.finishing_minute() - 720.0).abs() <= 5.0
      }

      rig.dries()
    }
  })
}

type Shortfall = Int where 11 <= it <= 1_000
type Lateness = Int where 1 <= it <= 6

test "what the scale showed while leaf was being spread has no bearing on its drying" (
  spreading: [(Shortfall, Lateness); 5],
  minutes_since: u8,
) {
  var early = List<Reading>(), spread_at = 0
  for (shortfall, minutes) in spreading {
    early.push(reading_at(spread_at, ScaleWeight(1_000 - shortfall)))
    spread_at += minutes
  }

  later =
    List.filled_by(Int(minutes_since) + 1, n => reading_at(spread_at + n, ScaleWeight(1_000 - n)))
  expect outlook(wither_of([], later + early)) == outlook(wither_of([], later))
}

// Whether the first of these readings has any bearing on the batch's drying.
fn counts_first(readings: [Reading], changes: [Handling] = []) -> Bool {
  outlook(wither_of(changes, readings)) != outlook(wither_of(changes, readings[1..]))
}

test "leaf is taken to be spreading only if its first usable weight is over 1% short" {
  expect counts_first([reading_at(0, 990), reading_at(10, 1000)])
  expect not counts_first([reading_at(0, 989.999), reading_at(10, 1000)])
  expect counts_first([reading_at(0, 1000), reading_at(5, 900), reading_at(10, 1010)])
}

test "spreading ends at the earliest of the heaviest weights in the first 30 minutes" {
  expect not counts_first([reading_at(10, 900), reading_at(30, 1000)])
  expect counts_first([
    reading_at(10, 900),
    Reading { ..reading_at(30, 1000), at: minute(30) + 1ms },
  ])
  expect counts_first([reading_at(31, 900), reading_at(40, 1000)])
  expect counts_first([reading_at(0, 950), reading_at(5, 900), reading_at(10, 950)])
}

test "spreading ends at any leaf change" {
  changes = [change(5, 6, :added(100, none))]
  expect counts_first([reading_at(0, 900), reading_at(10, 990)], changes)
  expect counts_first([reading_at(10, 900), reading_at(20, 1000)], changes)
  expect not counts_first([reading_at(0, 900), reading_at(4, 1000), reading_at(10, 1090)], changes)
}
