const start = Moment.epoch()

// At full fan this air has a drying power of 0.468, so the batch would take ten hours.
const ten_hours = Demand {
  exposure: 4.67,
  air: Air { temperature: 20, humidity: 80 },
  limit: 30,
  airflow: 900,
}

const in_fog = Demand { ..ten_hours, air: Air { temperature: 20, humidity: 100 } }

fn paced(demand: Demand, time: Duration, capacity: Heat) -> Pace {
  var heater = Heater(capacity)
  heater.pace(demand, start, start + time)
}

test "a batch with time to spare is held back, and gets no warm air" {
  expect paced(ten_hours, 10h, 500).setting == Setting { fan: 100 }
  expect paced(ten_hours, 20h, 500).setting == Setting { fan: 50 }
  expect paced(ten_hours, 100h, 500).setting == gentlest
}

test "a batch that's behind gets just enough warm air" {
  pace = paced(ten_hours, 5h, 500)
  expect pace.setting.warming == 2.98
  expect pace.ready_at is some(at) and start + 5h - 1m < at <= start + 5h
}

test "a batch that can't be on time gets all that it can take" {
  expect paced(ten_hours, each(1h, 0s, -1h), 500).setting.warming == 10
  expect paced(ten_hours, 1h, 90.45).setting.warming == 5
}

test "a batch that's a minute short of its target gets no burst of heat" {
  expect paced(Demand { ..ten_hours, exposure: 0.008 }, 0s, 500).setting == Setting { fan: 100 }
}

test "a batch that's ready is only kept cool" {
  pace = paced(Demand { ..in_fog, exposure: 0.0 }, each(1h, 0s, -1h), 500)
  expect pace == Pace { setting: gentlest, ready_at: start }
}

test "a batch that can't dry has no finishing time" { expect paced(in_fog, 5h, 0).ready_at is none }

test "a forecast counts on the heat that earlier batches release" {
  var heater = Heater(90.45)
  first = heater.pace(in_fog, start, start)
  second = heater.pace(in_fog, start, start)
  alone = (first.ready_at else panic("it has warm air")) - start
  expect second == Pace { setting: Setting { fan: 100 }, ready_at: start + alone * 2 }
}

test "a batch has no finishing time if waiting for heat takes it past a week" {
  var heater = Heater(6)
  expect heater.pace(in_fog, start, start).ready_at is some(at) and at > start + 84h
  expect heater.pace(in_fog, start, start).ready_at is none
}

test "released heat that one batch doesn't need goes to the next" {
  var heater = Heater(180.9)
  _ = heater.pace(in_fog, start, start)
  for _ in 0..2 {
    expect heater.pace(in_fog, start, start + 10h).ready_at is some(at) and at <= start + 10h
  }
}

// Tries every setting, from the gentlest up.
fn first_on_time(demand: Demand, minutes: Int, capacity: Heat) -> Setting {
  var setting = Setting { fan: 20 }
  loop {
    allowed = if setting.fan == 100 { max(minutes, 5) } else { minutes }
    if demand.exposure / demand.air.drying_power(setting) <= F64(allowed) / 60.0 { return setting }
    if setting.fan < 100 {
      setting.fan += 1
      continue
    }

    if demand.air.temperature + setting.warming >= demand.limit { return setting }
    warmer = Setting { fan: 100, warming: setting.warming + 0.01 }
    if warmer.heat(demand.airflow) > capacity { return setting }
    setting = warmer
  }
}

type Hundredths = Int where 1 <= it <= 1_000

test "the setting is the first that a search of them all finds" (
  exposure: Hundredths,
  air: Air,
  limit: Temperature,
  minutes: units.Minutes,
  kilowatts: u8,
) {
  demand = Demand { exposure: F64(exposure) / 100.0, air, limit, airflow: 900 }
  capacity = Heat(Int(kilowatts))
  expect paced(demand, minutes * 1m, capacity).setting == first_on_time(demand, minutes, capacity)
}
