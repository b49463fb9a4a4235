const start = Moment.epoch()

// The rollers r1, r2 and so on.
fn named(openings: [Opening]) -> Map<Text, Opening> {
  var rollers = Map<Text, Opening>()
  for index, opening in openings { rollers["r{index + 1}"] = opening }
  rollers
}

fn idle(capacity: LeafWeight?) -> Opening { Opening { free_at: start, capacity } }

// Books half an hour's charges, and returns each one's weight, roller and minute.
fn timetable(
  edit rollers: Map<Text, Opening>,
  weight: LeafWeight,
  ready_in: Duration,
) -> List<Text> {
  book(edit rollers, weight, start + ready_in, 30m)
    .map(charge => "{charge.weight_kg} {charge.roller} {(charge.starts_at - start) / 1m}")
}

test "each charge fills the roller that's free first, and the next batch waits for them all" {
  var rollers = named([idle(250), idle(200)])
  expect timetable(edit rollers, 550, 0s) == ["250.000 r1 0", "200.000 r2 0", "100.000 r1 30"]
  expect timetable(edit rollers, 200.001, 0s) == ["200.000 r2 30", "0.001 r1 60"]
}

test "a roller with no capacity takes all that's left" {
  var rollers = named([idle(250), idle(none)])
  expect timetable(edit rollers, 550, 0s) == ["250.000 r1 0", "300.000 r2 0"]
}

test "no charge starts before its batch is ready" {
  var rollers = named([Opening { free_at: start + 10m, capacity: 250 }, idle(250)])
  expect timetable(edit rollers, 550, 1h) == ["250.000 r2 60", "250.000 r1 60", "50.000 r1 90"]
}

test "a batch gets 100 charges at most, and none if there are no rollers" {
  var rollers = named([idle(0.001)]), no_rollers = named([])
  expect timetable(edit rollers, 100_000, 0s).size == 100
  expect timetable(edit no_rollers, 550, 0s).is_empty()
}
