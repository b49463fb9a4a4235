import ./air { Air, Setting }
import ./command { Command }
import ./leaf_change { Movement }
import ./units { FanSpeed, Kilograms, LeafWeight }

const intake = Air { temperature: 20, humidity: 70 }

fn minute(n: Int) -> Moment { Moment.epoch() + n * 1m }

fn reading(at: Int, weight: ScaleWeight) -> Reading {
  Reading { at: minute(at), weight, air: intake }
}

fn change(from: Int, to: Int, movement: Movement) -> Handling {
  (started_at, finished_at) = (minute(from), minute(to))
  Handling { movement, started_at, finished_at, from: started_at, until: finished_at }
}

// The command for this setting, in a trough of 900 cubic meters a minute.
fn ordered(setting: Setting, at: Moment) -> Command {
  unheated = Command.unheated(setting.fan, at)
  if setting.warming == 0 { return unheated }
  Command {
    ..unheated,
    setting,
    heat: setting.heat(900),
    warmed_to: intake.temperature + setting.warming,
  }
}

// The readings as the server saves them, if the trough has had this fan since minute 0. Each report
// comes in as soon as it can, and replaces the command that the one before it got.
fn under_fan(fan: FanSpeed, readings: [Reading]) -> List<Reading> {
  var saved = List<Reading>(), last_report = minute(0)
  for each in readings {
    saved.push(Reading { ..each, last_command: ordered(Setting { fan }, last_report) })
    last_report = max(last_report, each.at)
  }

  saved
}

// Replays 1,000 kg at 78%, which was loaded at minute 0.
fn replayed(changes: [Handling], saved: [Reading]) -> Wither {
  replay(Leaf(1000, 78), minute(0), changes, saved) else panic("these changes are possible")
}

// The same at full fan.
fn wither_of(changes: [Handling], readings: [Reading]) -> Wither {
  replayed(changes, under_fan(100, readings))
}

test "the newest reading gives the moisture, whatever order they came in" {
  wither = wither_of([], [reading(120, 880), reading(60, 950)])
  expect wither.leaf.moisture() == 75 and wither.weighed_at == minute(120)
}

test "a removal looks like drying only until it's recorded" {
  readings = [reading(60, 880), reading(62, 700), reading(65, 440)]
  expect wither_of([], readings).leaf.moisture() == 50
  expect wither_of([change(61, 64, :removed(440))], readings).leaf.moisture() == 75
}

test "readings at the very start and end of a change are left out" {
  wither = wither_of([change(10, 20, :removed(100))], [reading(10, 950), reading(20, 930)])
  expect wither.leaf.moisture() == 78 and wither.weighed_at is none
}

test "a short change doesn't end a longer one that's still going on" {
  changes = [change(10, 30, :removed(300)), change(12, 14, :added(50, none))]
  expect wither_of(changes, [reading(20, 900)]).leaf.moisture() == 78
}

test "water that's lost during a change is counted at the next reading" {
  // By the records the trough held 778 kg on average as it dried, so 60 kg is 7.7% of the leaf.
  expect wither_of([change(10, 70, :removed(500))], [reading(71, 440)]).leaf.moisture() == 76.16
}

test "leaf that's moved at the end of an outage had dried by then" {
  // The trough had dried to 880 kg and 75% while its controller was off.
  (movement, weight) =
    each((Movement.removed(440), ScaleWeight(440)), (Movement.added(440, none), ScaleWeight(1320)))

  just_after = Reading { ..reading(180, weight), at: minute(180) + 1s }
  wither = wither_of([change(180, 180, movement)], [reading(0, 1000), just_after])
  expect wither.leaf.moisture() == 75
}

test "leaf that's removed in the middle of an outage isn't taken for lost water" {
  // The leaf loses a quarter of its weight every four hours, so 750 kg lay there at the time.
  (removed, left) = each((LeafWeight(550), ScaleWeight(150)), (LeafWeight(650), ScaleWeight(75)))
  wither = wither_of([change(240, 240, :removed(removed))], [reading(0, 1000), reading(480, left)])
  expect wither.leaf.moisture() == 60.89 and not wither.has_impossible_weight
}

test "an impossible weight is flagged, and leaves the moisture alone" {
  readings = [reading(60, 880), reading(61, 0), reading(62, 880)]
  wither = wither_of([], readings[..2])
  expect wither.leaf.moisture() == 75 and wither.has_impossible_weight
  expect not wither_of([], readings).has_impossible_weight
}

test "a wild weight just after a change does no lasting harm" {
  wild = each(ScaleWeight(0), ScaleWeight(1), ScaleWeight(200), ScaleWeight(5000))
  readings = [reading(60, 880), reading(66, wild), reading(67, 440)]
  expect wither_of([change(61, 65, :removed(440))], readings).leaf.moisture() == 75
}

test "a removal isn't taken to explain a scale that has failed" {
  failed: List<Reading> = each([reading(240, 0.2)], [reading(1, 100), reading(240, 100)])
  wither = wither_of([change(235, 235, :removed(300))], failed)
  expect wither.leaf.moisture() == 78 and wither.has_impossible_weight
}

test "a weight under a twentieth of the records is flagged, though a slow removal could explain it" {
  wither = wither_of([change(60, 90, :removed(699))], [reading(59, 753), reading(91, 2)])
  expect wither.leaf.moisture() == 70.78 and wither.has_impossible_weight
}

test "more leaf can't be removed than there was at the time" {
  expect replay(Leaf(1000, 78), minute(0), [change(61, 62, :removed(900))], [reading(60, 880)])
    is none
}

test "more leaf can't be added than a scale can show" {
  expect replay(Leaf(880, 75), minute(0), List.filled(250, change(1, 2, :added(397, none))), [])
    is none
}

test "no recorded change shows in the drying rate" {
  (movement, weight) = each(
    (Movement.removed(80), ScaleWeight(800)),
    (Movement.added(120, none), ScaleWeight(1000)),
    (Movement.added(120, 82), ScaleWeight(1000)),
  )

  wither = wither_of([change(10, 20, movement)], [reading(0, 880), reading(30, weight)])
  expect wither.curve.percent_per_hour() == 0.0
}

test "leaf that's mixed in doesn't change how fast the rest had dried" {
  // The trough dries from 78% to 75% in an hour, and is only weighed once the work is done.
  (removed, moisture) = (each(LeafWeight(1), LeafWeight(780)), each(Moisture(50), Moisture(90)))
  changes = [change(60, 60, :removed(removed)), change(60, 60, :added(200, moisture))]
  just_after = Reading { ..reading(60, 1080 - removed), at: minute(60) + 1ms }
  wither = wither_of(changes, [reading(0, 1000), just_after])
  expect wither.curve.percent_per_hour()?.to_fixed(2) == "3.00"

  untouched = wither_of([], [reading(0, 1000), reading(60, 880)])
  expect wither.curve.exposure_needed(wither.leaf, 50).to_fixed(2)
    == untouched.curve.exposure_needed(wither.leaf, 50).to_fixed(2)
}

test "leaf that dried as much with less air needs less air to finish" {
  readings = [reading(0, 1000), reading(60, 950)]
  (slow, quick) = (wither_of([], readings), replayed([], under_fan(50, readings)))
  expect quick.curve.exposure_needed(quick.leaf, 58) < slow.curve.exposure_needed(slow.leaf, 58)
}

type Sack = Int where 1 <= it <= 400

// Workers move a sack of leaf, while the scale shows anything at all.
data Visit { adds: Bool, kilograms: Sack, shown_meanwhile: ScaleWeight }

test "leaf that doesn't dry keeps its moisture, whatever workers move" (visits: List<Visit>) {
  var kilograms = 880, changes = List<Handling>(), readings: List<Reading> = [reading(0, 880)]
  for index, visit in visits {
    after = kilograms + if visit.adds { visit.kilograms } else { -visit.kilograms }
    if not 0 < after <= 100_000 { continue }  // Such a change is refused, as tested above.
    (at, sack) = (10 * index, LeafWeight(visit.kilograms))
    kilograms = after
    changes.push(
      change(at + 1, at + 5, if visit.adds { :added(sack, none) } else { :removed(sack) })
    )
    readings.push(reading(at + 3, visit.shown_meanwhile))
    readings.push(reading(at + 6, ScaleWeight(kilograms)))
  }

  wither = wither_of(changes.reversed(), readings.reversed())
  expect wither.leaf.moisture() == 75 and wither.leaf.weight == LeafWeight(kilograms)
}

type Pause = Int where 1 <= it <= 12
type Dampness = Int where 50 <= it <= 85

// A change starts `after` the one before it, so it overlaps any that lasts longer than that.
data Job { after: Pause, lasts: Pause, adds: Bool, kilograms: Sack, moisture: Dampness? }

// Leaf that really dries, kept in plain kilograms.
data Pile { dry: F64 = 220.0, water: F64 = 780.0 }

fn Pile.weight(self) -> F64 { @dry + @water }
fn Pile.moisture(self) -> F64 { 100.0 * @water / @weight() }

// Workers add leaf in place of leaving under 100 kg, so that the scale's rounding stays small.
fn Job.movement(self, kilograms_left: F64) -> Movement {
  adds = @adds or kilograms_left - F64(@kilograms) < 100.0
  sack = LeafWeight(@kilograms)
  if adds { :added(sack, @moisture.map(own => Moisture(own))) } else { :removed(sack) }
}

// Moves this part of a change. Leaf with no moisture of its own has this `percent`.
fn Pile.move(edit self, movement: Movement, part: F64, percent: F64) {
  gain = part * F64(movement.gain().units) / 1_000.0
  wet = if movement is :added(_, some(own)) { F64(own.units) / 10_000.0 } else { percent / 100.0 }
  @water += gain * wet
  @dry += gain * (1.0 - wet)
}

// Returns the percentage points of moisture that it loses.
fn Pile.dries(edit self, hourly_percent: Int, minutes: F64) -> F64 {
  was = @moisture()
  @water -= @weight() * F64(hourly_percent) / 6_000.0 * minutes
  was - @moisture()
}

// Lives through the minute that ends `now` in many small steps, each with its part of the changes
// that are under way. Returns the percentage points that dried away.
fn Pile.lives(edit self, now: Int, hourly_percent: Int, changes: [Handling]) -> F64 {
  under_way = changes.filter(each => each.finished_at >= minute(now))
  var dried = 0.0
  for _ in 0..200 {
    dried += @dries(hourly_percent, 1.0 / 400.0)
    var halfway = copy self
    halfway.move_all(under_way, 1.0 / 400.0, @moisture())
    @move_all(under_way, 1.0 / 200.0, halfway.moisture())
    dried += @dries(hourly_percent, 1.0 / 400.0)
  }

  dried
}

fn Pile.move_all(edit self, changes: [Handling], minutes: F64, percent: F64) {
  for each in changes {
    @move(each.movement, minutes / F64((each.finished_at - each.started_at) / 1m), percent)
  }
}

// Its weight, less all of every removal that's under way.
fn Pile.unclaimed(self, now: Int, changes: [Handling]) -> F64 {
  under_way = changes.filter(each => each.finished_at > minute(now))
  @weight() + F64(under_way.sum(each => min(each.movement.gain().units, 0))) / 1_000.0
}

fn Pile.shown(self) -> ScaleWeight {
  Kilograms.from_float(@weight(), :half_even) else panic("that's a number")
}

// Its moisture, or the nearest that the lost weight allows to what the records make of `earlier`.
// That limit is only for leaf that was added with its own moisture.
fn Pile.expected_moisture(self, take earlier: Pile, changes: [Handling]) -> F64 {
  if not changes.any(each => each.movement is :added(_, some(_))) { return @moisture() }
  var least = earlier.weight()
  for each in changes {
    earlier.move(each.movement, 1.0, earlier.moisture())
    least = min(least, earlier.weight())
  }

  lost = F64((earlier.shown() - @shown()).units) / 1_000.0
  if lost >= least { return @moisture() }
  limit = 100.0 * lost / (least - lost)
  @moisture().clamp(earlier.moisture() - limit, earlier.moisture() + limit)
}

// The percentage of its weight that the leaf loses in an hour.
type HourlyLoss = Int where 0 <= it <= 6

fn follow_pile(jobs: [Job], loss: HourlyLoss, reports_every: Pause, shown_meanwhile: ScaleWeight) {
  var pile = Pile {}, changes = List<Handling>(), readings: List<Reading> = [reading(0, 1000)]

  // The percentage points that had dried away at each weighing, by its minute.
  var dried = 0.0, weighings: List<(Int, F64)> = [(0, 0.0)]
  var last_weighed = pile, changes_weighed = 0
  for now in 1..=90 {
    dried += pile.lives(now, loss, changes)
    if changes.size < jobs.size and now == jobs[..changes.size + 1].sum(job => Int(job.after)) {
      job = jobs[changes.size]
      changes.push(change(now, now + job.lasts, job.movement(pile.unclaimed(now, changes))))
    }

    if now % reports_every != 0 { continue }
    if changes.any(each => each.finished_at >= minute(now)) {
      readings.push(reading(now, shown_meanwhile))
      continue
    }

    readings.push(reading(now, pile.shown()))
    weighings.push((now, dried))
    wither = wither_of(changes.reversed(), readings.reversed())
    expected = pile.expected_moisture(last_weighed, changes[changes_weighed..])
    expect (F64(wither.leaf.moisture().units) / 100.0 - expected).abs() < 0.01
    pile = Pile {
      dry: pile.weight() * (1.0 - expected / 100.0),
      water: pile.weight() * expected / 100.0,
    }

    last_weighed = pile
    changes_weighed = changes.size

    rate = wither.curve.percent_per_hour() else continue
    (then, dried_then) = weighings.last_where(((at, _)) => now - at >= 60) else (0, 0.0)
    expect (rate * F64(now - then) / 60.0 - (dried - dried_then)).abs() < 0.002
  }
}

test "the moisture and the rate follow leaf that dries, through changes that overlap" (
  jobs: [Job; 5],
  loss: HourlyLoss,
  reports_every: Pause,
  shown_meanwhile: ScaleWeight,
) {
  follow_pile(jobs, loss, reports_every, shown_meanwhile)
}

test "dry leaf that's added after most was removed doesn't count as drying" {
  removal = Job { after: 2, lasts: 1, adds: false, kilograms: 1, moisture: none }
  addition = Job { after: 1, lasts: 1, adds: true, kilograms: 1, moisture: 50 }
  jobs = [
    removal,
    Job { ..removal, kilograms: 339 },
    Job { ..removal, kilograms: 400 },
    Job { ..addition, kilograms: 5 },
    addition,
  ]
  follow_pile(jobs, 1, 2, 0)
}

test "the first weighing after hours without one finds the leaf's moisture" (
  jobs: [Job; 4],
  loss: HourlyLoss,
) {
  var pile = Pile {}, changes = List<Handling>(), now = 0
  for job in jobs {
    movement = job.movement(pile.weight())
    changes.push(change(now, now, movement))
    pile.move(movement, 1.0, pile.moisture())
    for _ in 0..10 * job.after { pile.water -= pile.weight() * F64(loss) / 6_000.0 }
    now += 10 * job.after
  }

  wither = wither_of(changes, [reading(now, pile.shown())])
  expect (F64(wither.leaf.moisture().units) / 100.0 - pile.moisture()).abs() < 0.01
}

// Full warm air takes about 18% of the leaf's weight in an hour.
type BriskLoss = Int where 0 <= it <= 20

test "leaf that's moved steadily leaves a batch as wet as if it had been left alone" (
  jobs: [Job; 4],
  loss: BriskLoss,
) {
  var pile = Pile {}, untouched = Pile {}, changes = List<Handling>()
  for now in 1..=100 {
    _ = pile.lives(now, loss, changes)
    _ = untouched.lives(now, loss, [])
    if changes.size < jobs.size and now == jobs[..changes.size + 1].sum(job => Int(job.after)) {
      job = Job { ..jobs[changes.size], moisture: none }
      changes.push(change(now, now + 4 * job.lasts, job.movement(pile.unclaimed(now, changes))))
    }
  }

  wither = wither_of(changes, [reading(0, 1000), reading(100, pile.shown())])
  expect (F64(wither.leaf.moisture().units) / 100.0 - untouched.moisture()).abs() < 0.01
  rate = wither.curve.percent_per_hour() else panic("it has two weighings")
  expect (rate * 100.0 / 60.0 - (78.0 - untouched.moisture())).abs() < 0.002
}

type WorkMinute = Int where 1 <= it <= 30
type Load = Int where 1 <= it <= 700
type PercentOfTypical = Int where 50 <= it <= 150

table Draft | setting: Setting {
  resting   | Setting { fan: 20 }
  blowing   | Setting { fan: 100 }
  mild      | Setting { fan: 100, warming: 3 }
  warm      | Setting { fan: 100, warming: 10 }
}

// The leaf dries by the air that it's given, and workers start to move some at minute 50.
fn move_in_changing_air(
  adds: Bool,
  load: Load,
  lasts: WorkMinute,
  drafts: [Draft; 2],
  air_changes_after: WorkMinute,
  response: PercentOfTypical,
) {
  movement: Movement = if adds {
    :added(LeafWeight(load), none)
  } else {
    :removed(LeafWeight(load))
  }

  var pile = Pile {}, readings: List<Reading> = [reading(0, 1000)]
  for now in 1..=81 {
    draft = if now <= 20 {
      Draft.warm
    } else {
      drafts[if now <= 50 + air_changes_after { 0 } else { 1 }]
    }

    kept_in_half_a_minute = (-F64(response) / 120_000.0 * intake.drying_power(draft.setting)).exp()
    pile.water *= kept_in_half_a_minute
    if 50 < now <= 50 + lasts { pile.move(movement, 1.0 / F64(lasts), pile.moisture()) }
    pile.water *= kept_in_half_a_minute
    last_command = ordered(draft.setting, minute(now - 1))
    readings.push(Reading { ..reading(now, pile.shown()), last_command })
  }

  wither = replayed([change(50, 50 + lasts, movement)], readings)
  expect (F64(wither.leaf.moisture().units) / 100.0 - pile.moisture()).abs() < 0.2
}

test "leaf that's moved steadily isn't moisture, though its air changes partway" (
  adds: Bool,
  load: Load,
  lasts: WorkMinute,
  drafts: [Draft; 2],
  air_changes_after: WorkMinute,
  response: PercentOfTypical,
) {
  move_in_changing_air(adds, load, lasts, drafts, air_changes_after, response)
}

test "warm air that stops near the end of a removal counts, though the weight hardly shows it" {
  move_in_changing_air(false, 666, 21, [:warm, :blowing], 19, 133)
}

test "leaf that's mixed into a nearly empty trough doesn't show in the drying rate" {
  removal = Job { after: 2, lasts: 2, adds: false, kilograms: 400, moisture: none }
  addition = Job { after: 2, lasts: 1, adds: true, kilograms: 400, moisture: 50 }
  follow_pile([removal, removal, Job { ..removal, kilograms: 90 }, addition], 5, 2, 0)
}

// All that a batch's rate, finish and settings go by.
fn Wither.outlook(self) -> (Moisture, F64?, F64) {
  (@leaf.moisture(), @curve.percent_per_hour(), @curve.exposure_needed(@leaf, 58))
}

type Shortfall = Int where 11 <= it <= 1_000
type Lateness = Int where 1 <= it <= 6

test "what the scale showed while leaf was being spread has no bearing on its drying" (
  spreading: [(Shortfall, Lateness); 5],
  minutes_since: u8,
) {
  var early = List<Reading>(), spread_at = 0
  for (shortfall, minutes) in spreading {
    early.push(reading(spread_at, ScaleWeight(1_000 - shortfall)))
    spread_at += minutes
  }

  later =
    List.filled_by(Int(minutes_since) + 1, n => reading(spread_at + n, ScaleWeight(1_000 - n)))
  expect wither_of([], later + early).outlook() == wither_of([], later).outlook()
}

// Whether the first of these readings has any bearing on the batch's drying.
fn counts_first(readings: [Reading], changes: [Handling] = []) -> Bool {
  wither_of(changes, readings).outlook() != wither_of(changes, readings[1..]).outlook()
}

test "leaf is taken to be spreading only if its first usable weight is over 1% short" {
  expect counts_first([reading(0, 990), reading(10, 1000)])
  expect not counts_first([reading(0, 989.999), reading(10, 1000)])
  expect counts_first([reading(0, 1000), reading(5, 900), reading(10, 1010)])
}

test "spreading ends at the earliest of the heaviest weights in the first 30 minutes" {
  expect not counts_first([reading(10, 900), reading(30, 1000)])
  expect counts_first([reading(10, 900), Reading { ..reading(30, 1000), at: minute(30) + 1ms }])
  expect counts_first([reading(31, 900), reading(40, 1000)])
  expect counts_first([reading(0, 950), reading(5, 900), reading(10, 950)])
}

test "spreading ends at any leaf change" {
  changes = [change(5, 6, :added(100, none))]
  expect counts_first([reading(0, 900), reading(10, 990)], changes)
  expect counts_first([reading(10, 900), reading(20, 1000)], changes)
  expect not counts_first([reading(0, 900), reading(4, 1000), reading(10, 1090)], changes)
}

test "old readings give their air by a setting, which counts until there are commands" {
  fan = each(20, 50, 100)
  readings = [reading(0, 1000), reading(5, 996), reading(10, 992)]
  (current, early) = (
    under_fan(fan, readings),
    readings.map(each => Reading { ..each, legacy_setting: Setting { fan } }),
  )
  expected = replayed([], current).outlook()

  // The server was upgraded after this many readings.
  upgraded = each(1..=3)
  expect replayed([], early[..upgraded] + current[upgraded..]).outlook() == expected

  overruled = current.map(each => Reading { ..each, legacy_setting: Setting { fan: 70 } })
  expect replayed([], overruled).outlook() == expected
}

test "time before a new batch's first command counts as 20% fan" {
  readings = [reading(0, 1000), reading(10, 992)]
  expect replayed([], readings).outlook() == replayed([], under_fan(20, readings)).outlook()
}
