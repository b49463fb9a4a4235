// Estimates against simulated leaf that goes on drying while workers move it.
import ./air { Setting }
import ./leaf_change { Movement }
import ./test_history { change, intake, minute, ordered, replayed, reading_at, wither_of }
import ./units { Kilograms, LeafWeight, Moisture }

type Sack = Int where 1 <= it <= 400
type Pause = Int where 1 <= it <= 12
type Dampness = Int where 50 <= it <= 85

// A change starts `after` the one before it, so it overlaps any that lasts longer than that.
data Job { after: Pause, lasts: Pause, adds: Bool, kilograms: Sack, moisture: Dampness? }

// Leaf that really dries, kept in plain kilograms.
data Pile { dry: F64 = 220.0, water: F64 = 780.0 }

fn Pile.weight(self) -> F64 { @dry + @water }
fn Pile.moisture(self) -> F64 { 100.0 * @water / @weight() }

// Workers add leaf in place of leaving under 100 kg, so that the scale's rounding stays small.
fn Job.movement(self, kilograms_left: F64) -> Movement {
  adds = @adds or kilograms_left - F64(@kilograms) < 100.0
  sack = LeafWeight(@kilograms)
  if adds { :added(sack, @moisture.map(own => Moisture(own))) } else { :removed(sack) }
}

// Moves this part of a change. Leaf with no moisture of its own has this `percent`.
fn Pile.move(edit self, movement: Movement, part: F64, percent: F64) {
  gain = part * F64(movement.gain().units) / 1_000.0
  wet = if movement is :added(_, some(own)) { F64(own.units) / 10_000.0 } else { percent / 100.0 }
  @water += gain * wet
  @dry += gain * (1.0 - wet)
}

// Returns the percentage points of moisture that it loses.
fn Pile.dries(edit self, hourly_percent: Int, minutes: F64) -> F64 {
  was = @moisture()
  @water -= @weight() * F64(hourly_percent) / 6_000.0 * minutes
  was - @moisture()
}

// Lives through the minute that ends `now` in many small steps, each with its part of the changes
// that are under way. Returns the percentage points that dried away.
fn Pile.lives(edit self, now: Int, hourly_percent: Int, changes: [Handling]) -> F64 {
  under_way = changes.filter(each => each.finished_at >= minute(now))
  var dried = 0.0
  for _ in 0..200 {
    dried += @dries(hourly_percent, 1.0 / 400.0)
    var halfway = copy self
    halfway.move_all(under_way, 1.0 / 400.0, @moisture())
    @move_all(under_way, 1.0 / 200.0, halfway.moisture())
    dried += @dries(hourly_percent, 1.0 / 400.0)
  }

  dried
}

fn Pile.move_all(edit self, changes: [Handling], minutes: F64, percent: F64) {
  for each in changes {
    @move(each.movement, minutes / F64((each.finished_at - each.started_at) / 1m), percent)
  }
}

// Its weight, less all of every removal that's under way.
fn Pile.unclaimed(self, now: Int, changes: [Handling]) -> F64 {
  under_way = changes.filter(each => each.finished_at > minute(now))
  @weight() + F64(under_way.sum(each => min(each.movement.gain().units, 0))) / 1_000.0
}

fn Pile.shown(self) -> ScaleWeight {
  Kilograms.from_float(@weight(), :half_even) else panic("that's a number")
}

// Its moisture, or the nearest that the lost weight allows to what the records make of `earlier`.
// That limit is only for leaf that was added with its own moisture.
fn Pile.expected_moisture(self, take earlier: Pile, changes: [Handling]) -> F64 {
  if not changes.any(each => each.movement is :added(_, some(_))) { return @moisture() }
  var least = earlier.weight()
  for each in changes {
    earlier.move(each.movement, 1.0, earlier.moisture())
    least = min(least, earlier.weight())
  }

  lost = F64((earlier.shown() - @shown()).units) / 1_000.0
  if lost >= least { return @moisture() }
  limit = 100.0 * lost / (least - lost)
  @moisture().clamp(earlier.moisture() - limit, earlier.moisture() + limit)
}

// The percentage of its weight that the leaf loses in an hour.
type HourlyLoss = Int where 0 <= it <= 6

fn follow_pile(jobs: [Job], loss: HourlyLoss, reports_every: Pause, shown_meanwhile: ScaleWeight) {
  var pile = Pile {}, changes = List<Handling>(), readings: List<Reading> = [reading_at(0, 1000)]

  // The percentage points that had dried away at each weighing, by its minute.
  var dried = 0.0, weighings: List<(Int, F64)> = [(0, 0.0)]
  var last_weighed = pile, changes_weighed = 0
  for now in 1..=90 {
    dried += pile.lives(now, loss, changes)
    if changes.size < jobs.size and now == jobs[..changes.size + 1].sum(job => Int(job.after)) {
      job = jobs[changes.size]
      changes.push(change(now, now + job.lasts, job.movement(pile.unclaimed(now, changes))))
    }

    if now % reports_every != 0 { continue }
    if changes.any(each => each.finished_at >= minute(now)) {
      readings.push(reading_at(now, shown_meanwhile))
      continue
    }

    readings.push(reading_at(now, pile.shown()))
    weighings.push((now, dried))
    wither = wither_of(changes.reversed(), readings.reversed())
    expected = pile.expected_moisture(last_weighed, changes[changes_weighed..])
    expect (F64(wither.leaf.moisture().units) / 100.0 - expected).abs() < 0.01
    pile = Pile {
      dry: pile.weight() * (1.0 - expected / 100.0),
      water: pile.weight() * expected / 100.0,
    }

    last_weighed = pile
    changes_weighed = changes.size

    rate = wither.curve.percent_per_hour() else continue
    (then, dried_then) = weighings.last_where(((at, _)) => now - at >= 60) else (0, 0.0)
    expect (rate * F64(now - then) / 60.0 - (dried - dried_then)).abs() < 0.002
  }
}

test "the moisture and the rate follow leaf that dries, through changes that overlap" (
  jobs: [Job; 5],
  loss: HourlyLoss,
  reports_every: Pause,
  shown_meanwhile: ScaleWeight,
) {
  follow_pile(jobs, loss, reports_every, shown_meanwhile)
}

test "dry leaf that's added after most was removed doesn't count as drying" {
  removal = Job { after: 2, lasts: 1, adds: false, kilograms: 1, moisture: none }
  addition = Job { after: 1, lasts: 1, adds: true, kilograms: 1, moisture: 50 }
  jobs = [
    removal,
    Job { ..removal, kilograms: 339 },
    Job { ..removal, kilograms: 400 },
    Job { ..addition, kilograms: 5 },
    addition,
  ]
  follow_pile(jobs, 1, 2, 0)
}

test "the first weighing after hours without one finds the leaf's moisture" (
  jobs: [Job; 4],
  loss: HourlyLoss,
) {
  var pile = Pile {}, changes = List<Handling>(), now = 0
  for job in jobs {
    movement = job.movement(pile.weight())
    changes.push(change(now, now, movement))
    pile.move(movement, 1.0, pile.moisture())
    for _ in 0..10 * job.after { pile.water -= pile.weight() * F64(loss) / 6_000.0 }
    now += 10 * job.after
  }

  wither = wither_of(changes, [reading_at(now, pile.shown())])
  expect (F64(wither.leaf.moisture().units) / 100.0 - pile.moisture()).abs() < 0.01
}

// Full warm air takes about 18% of the leaf's weight in an hour.
type BriskLoss = Int where 0 <= it <= 20

test "leaf that's moved steadily leaves a batch as wet as if it had been left alone" (
  jobs: [Job; 4],
  loss: BriskLoss,
) {
  var pile = Pile {}, untouched = Pile {}, changes = List<Handling>()
  for now in 1..=100 {
    _ = pile.lives(now, loss, changes)
    _ = untouched.lives(now, loss, [])
    if changes.size < jobs.size and now == jobs[..changes.size + 1].sum(job => Int(job.after)) {
      job = Job { ..jobs[changes.size], moisture: none }
      changes.push(change(now, now + 4 * job.lasts, job.movement(pile.unclaimed(now, changes))))
    }
  }

  wither = wither_of(changes, [reading_at(0, 1000), reading_at(100, pile.shown())])
  expect (F64(wither.leaf.moisture().units) / 100.0 - untouched.moisture()).abs() < 0.01
  rate = wither.curve.percent_per_hour() else panic("it has two weighings")
  expect (rate * 100.0 / 60.0 - (78.0 - untouched.moisture())).abs() < 0.002
}

type WorkMinute = Int where 1 <= it <= 30
type Load = Int where 1 <= it <= 700
type PercentOfTypical = Int where 50 <= it <= 150

table Draft | setting: Setting {
  resting   | Setting { fan: 20 }
  blowing   | Setting { fan: 100 }
  mild      | Setting { fan: 100, warming: 3 }
  warm      | Setting { fan: 100, warming: 10 }
}

// The leaf dries by the air that it's given, and workers start to move some at minute 50.
fn move_in_changing_air(
  adds: Bool,
  load: Load,
  lasts: WorkMinute,
  drafts: [Draft; 2],
  air_changes_after: WorkMinute,
  response: PercentOfTypical,
) {
  movement: Movement = if adds {
    :added(LeafWeight(load), none)
  } else {
    :removed(LeafWeight(load))
  }

  var pile = Pile {}, readings: List<Reading> = [reading_at(0, 1000)]
  for now in 1..=81 {
    draft = if now <= 20 {
      Draft.warm
    } else {
      drafts[if now <= 50 + air_changes_after { 0 } else { 1 }]
    }

    kept_in_half_a_minute = (-F64(response) / 120_000.0 * intake.drying_power(draft.setting)).exp()
    pile.water *= kept_in_half_a_minute
    if 50 < now <= 50 + lasts { pile.move(movement, 1.0 / F64(lasts), pile.moisture()) }
    pile.water *= kept_in_half_a_minute
    last_command = ordered(draft.setting, minute(now - 1))
    readings.push(Reading { ..reading_at(now, pile.shown()), last_command })
  }

  wither = replayed([change(50, 50 + lasts, movement)], readings)
  expect (F64(wither.leaf.moisture().units) / 100.0 - pile.moisture()).abs() < 0.2
}

test "leaf that's moved steadily isn't moisture, though its air changes partway" (
  adds: Bool,
  load: Load,
  lasts: WorkMinute,
  drafts: [Draft; 2],
  air_changes_after: WorkMinute,
  response: PercentOfTypical,
) {
  move_in_changing_air(adds, load, lasts, drafts, air_changes_after, response)
}

test "warm air that stops near the end of a removal counts, though the weight hardly shows it" {
  move_in_changing_air(false, 666, 21, [:warm, :blowing], 19, 133)
}

test "leaf that's mixed into a nearly empty trough doesn't show in the drying rate" {
  removal = Job { after: 2, lasts: 2, adds: false, kilograms: 400, moisture: none }
  addition = Job { after: 2, lasts: 1, adds: true, kilograms: 400, moisture: 50 }
  follow_pile([removal, removal, Job { ..removal, kilograms: 90 }, addition], 5, 2, 0)
}
