import ./leaf_change { Movement }
import ./test_history { change, minute, replayed, under_fan, reading_at, wither_of }
import ./units { LeafWeight }

test "the newest reading gives the moisture, whatever order they came in" {
  wither = wither_of([], [reading_at(120, 880), reading_at(60, 950)])
  expect wither.leaf.moisture() == 75 and wither.weighed_at == minute(120)
}

test "a removal looks like drying only until it's recorded" {
  readings = [reading_at(60, 880), reading_at(62, 700), reading_at(65, 440)]
  expect wither_of([], readings).leaf.moisture() == 50
  expect wither_of([change(61, 64, :removed(440))], readings).leaf.moisture() == 75
}

test "readings at the very start and end of a change are left out" {
  wither = wither_of([change(10, 20, :removed(100))], [reading_at(10, 950), reading_at(20, 930)])
  expect wither.leaf.moisture() == 78 and wither.weighed_at is none
}

test "a short change doesn't end a longer one that's still going on" {
  changes = [change(10, 30, :removed(300)), change(12, 14, :added(50, none))]
  expect wither_of(changes, [reading_at(20, 900)]).leaf.moisture() == 78
}

test "water that's lost during a change is counted at the next reading" {
  // By the records the trough held 778 kg on average as it dried, so 60 kg is 7.7% of the leaf.
  expect wither_of([change(10, 70, :removed(500))], [reading_at(71, 440)]).leaf.moisture() == 76.16
}

test "leaf that's moved at the end of an outage had dried by then" {
  // The trough had dried to 880 kg and 75% while its controller was off.
  (movement, weight) =
    each((Movement.removed(440), ScaleWeight(440)), (Movement.added(440, none), ScaleWeight(1320)))

  just_after = Reading { ..reading_at(180, weight), at: minute(180) + 1s }
  wither = wither_of([change(180, 180, movement)], [reading_at(0, 1000), just_after])
  expect wither.leaf.moisture() == 75
}

test "leaf that's removed in the middle of an outage isn't taken for lost water" {
  // The leaf loses a quarter of its weight every four hours, so 750 kg lay there at the time.
  (removed, left) = each((LeafWeight(550), ScaleWeight(150)), (LeafWeight(650), ScaleWeight(75)))
  wither =
    wither_of([change(240, 240, :removed(removed))], [reading_at(0, 1000), reading_at(480, left)])
  expect wither.leaf.moisture() == 60.89 and not wither.has_impossible_weight
}

test "an impossible weight is flagged, and leaves the moisture alone" {
  readings = [reading_at(60, 880), reading_at(61, 0), reading_at(62, 880)]
  wither = wither_of([], readings[..2])
  expect wither.leaf.moisture() == 75 and wither.has_impossible_weight
  expect not wither_of([], readings).has_impossible_weight
}

test "a wild weight just after a change does no lasting harm" {
  wild = each(ScaleWeight(0), ScaleWeight(1), ScaleWeight(200), ScaleWeight(5000))
  readings = [reading_at(60, 880), reading_at(66, wild), reading_at(67, 440)]
  expect wither_of([change(61, 65, :removed(440))], readings).leaf.moisture() == 75
}

test "a removal isn't taken to explain a scale that has failed" {
  failed: List<Reading> = each([reading_at(240, 0.2)], [reading_at(1, 100), reading_at(240, 100)])
  wither = wither_of([change(235, 235, :removed(300))], failed)
  expect wither.leaf.moisture() == 78 and wither.has_impossible_weight
}

test "a weight under a twentieth of the records is flagged, though a slow removal could explain it" {
  wither = wither_of([change(60, 90, :removed(699))], [reading_at(59, 753), reading_at(91, 2)])
  expect wither.leaf.moisture() == 70.78 and wither.has_impossible_weight
}

test "more leaf can't be removed than there was at the time" {
  expect replay(Leaf(1000, 78), minute(0), [change(61, 62, :removed(900))], [reading_at(60, 880)])
    is none
}

test "more leaf can't be added than a scale can show" {
  expect replay(Leaf(880, 75), minute(0), List.filled(250, change(1, 2, :added(397, none))), [])
    is none
}

test "no recorded change shows in the drying rate" {
  (movement, weight) = each(
    (Movement.removed(80), ScaleWeight(800)),
    (Movement.added(120, none), ScaleWeight(1000)),
    (Movement.added(120, 82), ScaleWeight(1000)),
  )

  wither = wither_of([change(10, 20, movement)], [reading_at(0, 880), reading_at(30, weight)])
  expect wither.curve.percent_per_hour() == 0.0
}

test "leaf that's mixed in doesn't change how fast the rest had dried" {
  // The trough dries from 78% to 75% in an hour, and is only weighed once the work is done.
  (removed, moisture) = (each(LeafWeight(1), LeafWeight(780)), each(Moisture(50), Moisture(90)))
  changes = [change(60, 60, :removed(removed)), change(60, 60, :added(200, moisture))]
  just_after = Reading { ..reading_at(60, 1080 - removed), at: minute(60) + 1ms }
  wither = wither_of(changes, [reading_at(0, 1000), just_after])
  expect wither.curve.percent_per_hour()?.to_fixed(2) == "3.00"

  untouched = wither_of([], [reading_at(0, 1000), reading_at(60, 880)])
  expect wither.curve.exposure_needed(wither.leaf, 50).to_fixed(2)
    == untouched.curve.exposure_needed(wither.leaf, 50).to_fixed(2)
}

test "leaf that dried as much with less air needs less air to finish" {
  readings = [reading_at(0, 1000), reading_at(60, 950)]
  (slow, quick) = (wither_of([], readings), replayed([], under_fan(50, readings)))
  expect quick.curve.exposure_needed(quick.leaf, 58) < slow.curve.exposure_needed(slow.leaf, 58)
}

type Sack = Int where 1 <= it <= 400

// Workers move a sack of leaf, while the scale shows anything at all.
data Visit { adds: Bool, kilograms: Sack, shown_meanwhile: ScaleWeight }

test "leaf that doesn't dry keeps its moisture, whatever workers move" (visits: List<Visit>) {
  var kilograms = 880, changes = List<Handling>(), readings: List<Reading> = [reading_at(0, 880)]
  for index, visit in visits {
    after = kilograms + if visit.adds { visit.kilograms } else { -visit.kilograms }
    if not 0 < after <= 100_000 { continue }  // Such a change is refused, as tested above.
    (at, sack) = (10 * index, LeafWeight(visit.kilograms))
    kilograms = after
    changes.push(
      change(at + 1, at + 5, if visit.adds { :added(sack, none) } else { :removed(sack) })
    )
    readings.push(reading_at(at + 3, visit.shown_meanwhile))
    readings.push(reading_at(at + 6, ScaleWeight(kilograms)))
  }

  wither = wither_of(changes.reversed(), readings.reversed())
  expect wither.leaf.moisture() == 75 and wither.leaf.weight == LeafWeight(kilograms)
}
