fn minute(n: Int) -> Moment { Moment.epoch() + n * 1m }

fn reading(at: Int, weight: ScaleWeight) -> Reading {
  Reading {
    at: minute(at),
    weight,
    air: Air { temperature: 20, humidity: 70 },
    setting: Setting { fan: 100 },
  }
}

fn change(from: Int, to: Int, movement: Movement) -> LeafChange {
  LeafChange { movement, started_at: minute(from), finished_at: minute(to) }
}

fn wither_of(changes: [LeafChange], readings: [Reading]) -> Wither {
  replay(Leaf(1000, 78), minute(0), changes, readings) else panic("these changes are possible")
}

test "the newest reading gives the moisture, whatever order they came in" {
  wither = wither_of([], [reading(120, 880), reading(60, 950)])
  expect wither.leaf.moisture() == 75 and wither.weighed_at == minute(120)
}

test "a removal looks like drying only until it's recorded" {
  readings = [reading(60, 880), reading(62, 700), reading(65, 440)]
  expect wither_of([], readings).leaf.moisture() == 50
  expect wither_of([change(61, 64, :removed(440))], readings).leaf.moisture() == 75
}

test "readings at the very start and end of a change are left out" {
  wither = wither_of([change(10, 20, :removed(100))], [reading(10, 950), reading(20, 930)])
  expect wither.leaf.moisture() == 78 and wither.weighed_at is none
}

test "a short change doesn't end a longer one that's still going on" {
  changes = [change(10, 30, :removed(300)), change(12, 14, :added(50, none))]
  expect wither_of(changes, [reading(20, 900)]).leaf.moisture() == 78
}

test "water that's lost during a change is counted at the next reading" {
  // Of the 60 kg, 14.8 went in the first ten minutes. So 108.3 kg of dry matter is left.
  expect wither_of([change(10, 70, :removed(500))], [reading(71, 440)]).leaf.moisture() == 75.38
}

test "leaf that's moved at the end of an outage had dried by then" {
  // The trough had dried to 880 kg and 75% while its controller was off.
  (movement, weight) =
    each((Movement.removed(440), ScaleWeight(440)), (Movement.added(440, none), ScaleWeight(1320)))

  just_after = Reading { ..reading(180, weight), at: minute(180) + 1s }
  wither = wither_of([change(180, 180, movement)], [reading(0, 1000), just_after])
  expect wither.leaf.moisture() == 75
}

test "an impossible weight is flagged, and leaves the moisture alone" {
  readings = [reading(60, 880), reading(61, 0), reading(62, 880)]
  wither = wither_of([], readings[..2])
  expect wither.leaf.moisture() == 75 and wither.has_impossible_weight
  expect not wither_of([], readings).has_impossible_weight
}

test "more leaf can't be removed than there was at the time" {
  expect replay(Leaf(1000, 78), minute(0), [change(61, 62, :removed(900))], [reading(60, 880)])
    is none
}

test "more leaf can't be added than a scale can show" {
  expect replay(Leaf(880, 75), minute(0), List.filled(250, change(1, 2, :added(397, none))), [])
    is none
}

test "no recorded change shows in the drying rate" {
  (movement, weight) = each(
    (Movement.removed(80), ScaleWeight(800)),
    (Movement.added(120, none), ScaleWeight(1000)),
    (Movement.added(120, 82), ScaleWeight(1000)),
  )

  wither = wither_of([change(10, 20, movement)], [reading(0, 880), reading(30, weight)])
  expect wither.curve.percent_per_hour() == 0.0
}

test "leaf that dried as much with less air needs less air to finish" {
  brisk = [reading(0, 1000), reading(60, 950)]
  gentle = brisk.map(each => Reading { ..each, setting: Setting { fan: 50 } })
  (slow, quick) = (wither_of([], brisk), wither_of([], gentle))
  expect quick.curve.exposure_needed(quick.leaf, 58) < slow.curve.exposure_needed(slow.leaf, 58)
}

type Sack = Int where 1 <= it <= 400

// Workers move a sack of leaf, while the scale shows anything at all.
data Visit { adds: Bool, kilograms: Sack, shown_meanwhile: ScaleWeight }

test "leaf that doesn't dry keeps its moisture, whatever workers move" (visits: List<Visit>) {
  var kilograms = 880, changes = List<LeafChange>(), readings: List<Reading> = [reading(0, 880)]
  for index, visit in visits {
    after = kilograms + if visit.adds { visit.kilograms } else { -visit.kilograms }
    if not 0 < after <= 100_000 { continue }  // Such a change is refused, as tested above.
    (at, sack) = (10 * index, LeafWeight(visit.kilograms))
    kilograms = after
    changes.push(
      change(at + 1, at + 5, if visit.adds { :added(sack, none) } else { :removed(sack) })
    )
    readings.push(reading(at + 3, visit.shown_meanwhile))
    readings.push(reading(at + 6, ScaleWeight(kilograms)))
  }

  wither = wither_of(changes.reversed(), readings.reversed())
  expect wither.leaf.moisture() == 75 and wither.leaf.weight == LeafWeight(kilograms)
}
