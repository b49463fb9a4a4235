const night = Air { temperature: 20, humidity: 80 }

test "warming 900 cubic meters a minute by 5 degrees takes about 90 kW" {
  expect Setting { fan: 100, warming: 5 }.heat(900) == 90.45
}

test "the strongest setting stops at the heat or the temperature limit, whichever comes first" {
  expect night.strongest(32, 900, 90.45).warming == 5
  expect night.strongest(32, 900, 90.449).warming == 4.99
  expect night.strongest(32, 900, 500).warming == 12
  expect night.strongest(18, 900, 500).warming == 0
}

test "drying power agrees with a steam table" {
  // Saturated air has 2.34 kPa of vapor at 20 degrees, and 4.24 kPa at 30.
  expect night.drying_power(Setting { fan: 100 }).to_fixed(2) == "0.47"
  expect night.drying_power(Setting { fan: 50 }).to_fixed(2) == "0.23"
  expect night.drying_power(Setting { fan: 100, warming: 10 }).to_fixed(2) == "2.37"
}

test "saturated air dries nothing until it's warmed" (temperature: Temperature) {
  fog = Air { temperature, humidity: 100 }
  expect fog.drying_power(Setting { fan: 100 }) == 0.0
  expect fog.drying_power(Setting { fan: 100, warming: 0.01 }) > 0.0
}

// The search for the least warming that's on time relies on this, and its proof doesn't cover it.
test "warmer air holds more vapor, at every temperature" {
  for step in -2_000..14_000 {
    expect saturation_kpa(Celsius.units(step)) < saturation_kpa(Celsius.units(step + 1))
  }
}
