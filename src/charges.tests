const start = Moment.epoch()

// The rollers r1, r2 and so on.
fn named(openings: [Opening]) -> Map<Text, Opening> {
  var rollers = Map<Text, Opening>()
  for index, opening in openings { rollers["r{index + 1}"] = opening }
  rollers
}

fn idle(capacity: LeafWeight?) -> Opening { Opening { free_at: start, capacity } }

// Books half an hour's charges, and returns each one's weight, roller and minute.
fn timetable(
  edit rollers: Map<Text, Opening>,
  weight: LeafWeight,
  ready_in: Duration,
) -> List<Text> {
  book(edit rollers, weight, start + ready_in, 30m)
    .map(charge => "{charge.weight_kg} {charge.roller} {(charge.starts_at - start) / 1m}")
}

test "each charge goes to the roller that's free first, and the next batch waits for them all" {
  var rollers = named([idle(250), idle(200)])
  expect timetable(edit rollers, 550, 0s) == ["183.334 r1 0", "183.333 r2 0", "183.333 r1 30"]
  expect timetable(edit rollers, 200.001, 0s) == ["100.001 r2 30", "100.000 r1 60"]
}

test "a roller with no capacity takes all that's left" {
  var rollers = named([idle(250), idle(none)])
  expect timetable(edit rollers, 550, 0s) == ["250.000 r1 0", "300.000 r2 0"]
}

test "a roller that's too small for an even share is filled, and gets no leftover gram" {
  var rollers = named([idle(50), idle(400), idle(none)])
  expect timetable(edit rollers, 550.001, 0s) == ["50.000 r1 0", "250.001 r2 0", "250.000 r3 0"]
}

test "charges that leave leaf over are all full" {
  var rollers = named([idle(1), idle(2)])
  weights = book(edit rollers, 550, start, 30m).map(charge => "{charge.weight_kg}")
  expect weights == List.filled_by(100, turn => "{1 + turn % 2}.000")
}

test "no charge starts before its batch is ready" {
  var rollers = named([Opening { free_at: start + 10m, capacity: 250 }, idle(250)])
  expect timetable(edit rollers, 550, 1h) == ["183.334 r2 60", "183.333 r1 60", "183.333 r1 90"]
}

test "a batch gets 100 charges at most, and none if there are no rollers" {
  var rollers = named([idle(0.001)]), no_rollers = named([])
  expect timetable(edit rollers, 100_000, 0s).size == 100
  expect timetable(edit no_rollers, 550, 0s).is_empty()
}
