// The air of readings that no command covers, as in the data that early releases saved.
import ./test_history { outlook, replayed, under_fan, reading_at }

test "old readings give their air by a setting, which counts until there are commands" {
  fan = each(20, 50, 100)
  readings = [reading_at(0, 1000), reading_at(5, 996), reading_at(10, 992)]
  current = under_fan(fan, readings)
  early = readings.map(each => Reading { ..each, legacy_setting: Setting { fan } })
  expected = outlook(replayed([], current))

  // The server was upgraded after this many readings.
  upgraded = each(1..=3)
  expect outlook(replayed([], early[..upgraded] + current[upgraded..])) == expected

  overruled = current.map(each => Reading { ..each, legacy_setting: Setting { fan: 70 } })
  expect outlook(replayed([], overruled)) == expected
}

test "time before a new batch's first command counts as 20% fan" {
  readings = [reading_at(0, 1000), reading_at(10, 992)]
  expect outlook(replayed([], readings)) == outlook(replayed([], under_fan(20, readings)))
}
