import ./air { Air, gentlest }
import ./units { Celsius, Kilograms, Percent }

const start = Moment.epoch()

// A batch that would take about this many hours at full fan with no warm air.
fn batch(name: Str, hours: F64, rolling_time: Duration = 1h) -> Candidate {
  air = Air { temperature: 20, humidity: 80 }
  Candidate {
    batch: name,
    demand: Demand { exposure: 0.467 * hours, air, limit: 30, airflow: 900 },
    weight: 550,
    rolling_time,
  }
}

fn rollers_free_in(waits: [Duration]) -> Map<Text, Opening> {
  var rollers = Map<Text, Opening>()
  for index, wait in waits { rollers["r{index + 1}"] = Opening { free_at: start + wait } }
  rollers
}

// Each entry's batch, roller and minutes until it's rolled.
fn timetable(entries: [Entry]) -> List<Text> {
  entries.map(entry => match entry.charges.first() {
    some(first) => "{entry.candidate.batch} {first.roller} {(first.starts_at - start) / 1m}"
    none => "{entry.candidate.batch} unplanned"
  })
}

test "of two like batches on one roller, one is hurried and the other held back" {
  entries = make([batch("a", 10.0, 4h), batch("b", 10.0, 4h)], rollers_free_in([8h]), 500, start)
  expect timetable(entries) == ["a r1 480", "b r1 720"]
  expect entries[0].pace.setting.warming > 0 and entries[1].pace.setting.fan == 84
}

test "the batch that could be ready soonest goes first, to the roller that's free first" {
  batches = [batch("wet", 9.0), batch("dry", 5.0), batch("middle", 7.0)]
  entries = make(batches, rollers_free_in([390m, 6h]), 500, start)
  expect timetable(entries) == ["dry r2 360", "middle r1 390", "wet r2 420"]
}

test "batches that are ready queue from now, in the order given" {
  entries = make([batch("b", 0.0), batch("a", 0.0)], rollers_free_in([-5h]), 500, start)
  expect timetable(entries) == ["b r1 0", "a r1 60"]
}

test "scarce heat goes to the batch that's rolled first" {
  entries = make([batch("a", 12.0), batch("b", 10.0)], rollers_free_in([0s]), 90.45, start)
  expect entries.map(entry => "{entry.candidate.batch} {entry.heat()}") == ["b 90.450", "a 0.000"]
}

test "a batch that won't dry doesn't hold up a roller" {
  entries = make([batch("stuck", 1000.0), batch("a", 5.0)], rollers_free_in([6h]), 0, start)
  expect timetable(entries) == ["a r1 360", "stuck unplanned"]
}

test "with no rollers, a batch gets the gentlest air if that dries it within a week" {
  entries = make([batch("a", 10.0)], rollers_free_in([]), 500, start)
  expect timetable(entries) == ["a unplanned"] and entries[0].pace.setting == gentlest
}

type Load = Int where 1 <= it <= 600
type Wait = Int where 0 <= it <= 4
data Machine { waits: Wait, takes: Load? }
data Waiting { kilograms: Load, extra_minutes: Wait }

// A turn on a roller, and the grams that it has room for.
data Turn { label: Text, room: Int }

// Fills any turn that has no room for more than an even share, and starts again without it. Once
// there's none, the rest get even shares, and the first of them a leftover gram each.
fn shared_out(grams: Int, turns: [Turn]) -> List<Int> {
  if turns.find_where(turn => turn.room * turns.size <= grams) is some(full) {
    var others = shared_out(grams - turns[full].room, turns[..full] + turns[full + 1..])
    others.insert(full, turns[full].room)
    return others
  }

  List.filled_by(turns.size, at => grams / turns.size + if at < grams % turns.size { 1 } else { 0 })
}

// The charges of batches that are ready, worked out a minute at a time. Each roller that's idle, in
// order of name, gives a turn to the first batch whose turns can't yet hold it.
fn rolled_by_the_minute(machines: [Machine], queue: [Waiting]) -> List<Text> {
  var busy_until = machines.map(machine => Int(machine.waits)), log = List<Text>()
  var batch_at = 0, turns = List<Turn>(), minute = 0
  while batch_at < queue.size {
    for index, machine in machines {
      waiting = queue.get(batch_at) else break
      if busy_until[index] > minute { continue }
      busy_until[index] = minute + 1 + waiting.extra_minutes
      label = "{batch_at} r{index + 1} {minute} {busy_until[index]}"
      turns.push(Turn { label, room: 1000 * (machine.takes else 600) })
      if turns.sum(turn => turn.room) >= 1000 * waiting.kilograms or turns.size == 100 {
        for at, grams in shared_out(1000 * waiting.kilograms, turns) {
          log.push("{turns[at].label} {Kilograms.units(grams)}")
        }

        batch_at += 1
        turns.clear()
      }
    }

    minute += 1
  }

  log
}

test "charges are planned as rollers would take them" (
  machines: [Machine; 3],
  queue: [Waiting; 3],
) {
  var rollers = Map<Text, Opening>(), batches = List<Candidate>()
  for index, machine in machines {
    capacity = machine.takes.map(kilograms => LeafWeight(kilograms))
    rollers["r{index + 1}"] = Opening { free_at: start + machine.waits * 1m, capacity }
  }

  for index, waiting in queue {
    ready = batch("{index}", 0.0, (1 + waiting.extra_minutes) * 1m)
    batches.push(Candidate { ..ready, weight: LeafWeight(waiting.kilograms) })
  }

  planned = make(batches, rollers, 500, start).flat_map(entry => entry.charges.map(charge => {
    (from, to) = ((charge.starts_at - start) / 1m, (charge.ends_at - start) / 1m)
    "{entry.candidate.batch} {charge.roller} {from} {to} {charge.weight_kg}"
  }))

  expect planned == rolled_by_the_minute(machines, queue)
}

type Hours = Int where 0 <= it <= 24
type Degrees = Int where 20 <= it <= 32
type Dampness = Int where 50 <= it <= 100
type Draft = Int where 300 <= it <= 1_500
data Loaded { hours: Hours, limit: Degrees, humidity: Dampness, airflow: Draft }

fn Loaded.candidate(self, name: Str) -> Candidate {
  var candidate = batch(name, F64(@hours), 30m)
  candidate.demand.air.humidity = Percent(@humidity)
  candidate.demand.limit = Celsius(@limit)
  candidate.demand.airflow = @airflow
  candidate
}

// Whether any roller has begun its shift by then, and has no charge.
fn has_idle_roller(entries: [Entry], rollers: Map<Text, Opening>, at: Moment) -> Bool {
  charges = entries.flat_map(entry => entry.charges)
  rollers.any((name, opening) => {
    opening.free_at <= at
      and not charges.any(
        charge => charge.roller == name and charge.starts_at <= at < charge.ends_at
      )
  })
}

fn check_idle_rollers(troughs: [Loaded], shifts: [Hours?], kilowatts: u8) {
  rollers = rollers_free_in(shifts.filter_map(shift => shift.map(hours => hours * 30m)))
  batches = List.filled_by(troughs.size, index => troughs[index].candidate("{index}"))
  entries = make(batches, rollers, Heat(Int(kilowatts)), start)

  var heater = Heater(Heat(Int(kilowatts)))
  for index, entry in entries {
    deadline = first_opening(entries[..index], rollers) else return
    var hurried = copy heater
    _ = heater.pace(entry.candidate.demand, start, deadline)
    soonest = hurried.pace(entry.candidate.demand, start, start).ready_at else continue
    turn = entry.charges.first()?.starts_at else panic("it has a roller and could be ready")

    // Warm air isn't used to gain five minutes or less.
    for minute in 6..(turn - soonest) / 1m {
      expect not has_idle_roller(entries, rollers, soonest + minute * 1m)
    }
  }
}

fn first_opening(earlier: [Entry], take rollers: Map<Text, Opening>) -> Moment? {
  for charge in earlier.flat_map(entry => entry.charges) {
    rollers[charge.roller] = Opening { free_at: charge.ends_at }
  }

  first_free(rollers)?.1.free_at
}

test "no batch is held back while a roller that it could have been ready for is idle" (
  troughs: [Loaded; 6],
  shifts: [Hours?; 2],
  kilowatts: u8,
) {
  check_idle_rollers(troughs, shifts, kilowatts)
}

test "a batch doesn't win its place by a few watts that its forecast won't use" {
  troughs = [
    Loaded { hours: 2, limit: 20, humidity: 99, airflow: 300 },
    Loaded { hours: 1, limit: 21, humidity: 100, airflow: 1226 },
    Loaded { hours: 14, limit: 21, humidity: 87, airflow: 301 },
    Loaded { hours: 4, limit: 21, humidity: 93, airflow: 1000 },
  ]
  check_idle_rollers(troughs, [0], 4)
}

test "like batches keep their loading order when a later one goes ahead of them" {
  batches = [batch("c", 10.0), batch("b", 10.0), batch("a", 10.0), batch("dry", 5.0)]
  entries = make(batches, rollers_free_in([0s]), each(0, 200), start)
  expect entries.map(entry => entry.candidate.batch) == ["dry", "c", "b", "a"]
}
