import ./air { Air, gentlest }

const start = Moment.epoch()

// A batch that would take about this many hours at full fan with no warm air.
fn batch(name: Str, hours: F64, rolling_time: Duration = 1h) -> Candidate {
  air = Air { temperature: 20, humidity: 80 }
  Candidate {
    batch: name,
    demand: Demand { exposure: 0.467 * hours, air, limit: 30, airflow: 900 },
    weight: 550,
    rolling_time,
  }
}

fn rollers_free_in(waits: [Duration]) -> Map<Text, Opening> {
  var rollers = Map<Text, Opening>()
  for index, wait in waits { rollers["r{index + 1}"] = Opening { free_at: start + wait } }
  rollers
}

// Each entry's batch, roller and minutes until it's rolled.
fn timetable(entries: [Entry]) -> List<Text> {
  entries.map(entry => match entry.charges.first() {
    some(first) => "{entry.candidate.batch} {first.roller} {(first.starts_at - start) / 1m}"
    none => "{entry.candidate.batch} unplanned"
  })
}

test "of two like batches on one roller, one is hurried and the other held back" {
  entries = make([batch("a", 10.0, 4h), batch("b", 10.0, 4h)], rollers_free_in([8h]), 500, start)
  expect timetable(entries) == ["a r1 480", "b r1 720"]
  expect entries[0].pace.setting.warming > 0 and entries[1].pace.setting.fan == 84
}

test "the driest batch goes first, to the roller that's free first" {
  batches = [batch("wet", 9.0), batch("dry", 5.0), batch("middle", 7.0)]
  entries = make(batches, rollers_free_in([390m, 6h]), 500, start)
  expect timetable(entries) == ["dry r2 360", "middle r1 390", "wet r2 420"]
}

test "batches that are ready queue from now, in the order given" {
  entries = make([batch("b", 0.0), batch("a", 0.0)], rollers_free_in([-5h]), 500, start)
  expect timetable(entries) == ["b r1 0", "a r1 60"]
}

test "scarce heat goes to the batch that's rolled first" {
  entries = make([batch("a", 12.0), batch("b", 10.0)], rollers_free_in([0s]), 90.45, start)
  expect entries.map(entry => "{entry.candidate.batch} {entry.heat()}") == ["b 90.450", "a 0.000"]
}

test "a batch that won't dry doesn't hold up a roller" {
  entries = make([batch("stuck", 1000.0), batch("a", 5.0)], rollers_free_in([6h]), 0, start)
  expect timetable(entries) == ["a r1 360", "stuck unplanned"]
}

test "with no rollers, batches are held back" {
  entries = make([batch("a", 10.0)], rollers_free_in([]), 500, start)
  expect timetable(entries) == ["a unplanned"] and entries[0].pace.setting == gentlest
}
