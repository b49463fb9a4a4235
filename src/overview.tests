import server/scenarios { TestClient, wait }
import ./scene { Load, read_plan, reading_form, SeenLine, set_heater, start_shift, with_factory }
import ./test_rig { Rig, with_rig }
import ./units { Celsius }

test "the plan's numbers have fixed places, and what isn't known yet is null" with scenarios {
  with_rig(rig => {
    _ = rig.twin_in("t2")
    rig.controller.begins_with(1000)
    seen = rig.officer.get("/plan")
    for (path, text) in [
      ("warm_air_kw", "180.900"),
      ("batches.0.moisture_percent", "78.00"),
      ("batches.0.warm_air_kw", "180.900"),
      ("batches.0.charges.0.weight_kg", "523.810"),
      ("batches.1.rolling", "null"),
      ("batches.1.charges", "[]"),
    ] {
      expect seen.json_at(path) == text
    }

    expect seen.json_at("batches.0.rolling")
      == seen.json_at("batches.0.charges.0").replace(`,"weight_kg":523.810`, "")
  })
}

test "the plan lists the batches in rolling order, with their finishing times" with scenarios {
  with_rig(rig => {
    start_shift(rig.officer, "r1", Clock.now() + 8h)
    rig.twin_in("t2").controller.begins_with(1000)
    rig.twin_in("t3").controller.begins_with(580)
    rig.twin_in("t4").controller.begins_with(520)
    expect rig.queue() == ["t4 ready", "t3 holding_back", "t2 hurrying", "t1 awaiting_reading"]

    seen = rig.officer.get("/plan")
    expect seen.is_time_near("batches.0.ready_at", 0s)
    expect seen.is_time_near("batches.0.rolling.starts_at", 8h)
    expect seen.is_time_near("batches.2.rolling.starts_at", 9h)
    expect seen.json_at("batches.2.warm_air_kw") == seen.json_at("warm_air_kw")
    expect rig.planned().rolling is none and rig.charges().is_empty()
  })
}

test "the plan warns of a broken scale, and of a silent trough, which gets no heat" with scenarios {
  with_rig(rig => {
    rig.controller.begins_with(0)
    expect rig.planned().warnings == ["impossible_weight"]

    wait(10m)
    expect rig.planned().warnings[0] == "controller_silent"
    expect read_plan(rig.officer).warm_air_kw == 0
  })
}

test "a roller that's out of service for good doesn't break the plan" with scenarios {
  with_rig(rig => {
    never_back = `{"available_from":"9999-12-31T23:59:59Z"}`
    expect rig.officer.put("/rollers/r1", never_back).status() == 200
    expect rig.controller.reports(1000).int_at("fan_percent") == 20
    expect rig.planned().rolling is none
  })
}

// Expects these troughs in order, each with this time within `slack` of its own, counted from now.
fn expect_times(
  officer: TestClient,
  time_of: fn(SeenLine) -> Moment?,
  slack: Duration,
  expected: [(Str, Duration)],
) {
  lines = read_plan(officer).batches
  for index, (trough, time) in expected {
    expect lines[index].trough == trough
    expect time_of(lines[index]) is some(at) and (at - Clock.now() - time).abs() <= slack
  }
}

test "a batch that needs no heat isn't held back behind those that wait for it" with scenarios {
  with_factory((officer, worker) => {
    for n in 1..=4 {
      Rig(officer, worker, Load { trough: "t{n}" }).controller.begins_with(1000)
    }

    _ = officer.put("/troughs/t5", `{"airflow_m3_per_minute":900}`)
    unheated = Rig(officer, worker, Load { trough: "t5", moisture_percent: 65, max_celsius: 20 })
    reply = unheated.controller.reports(1000)
    expect reply.int_at("fan_percent") == 100 and reply.json_at("warm_air_kw") == "0.000"

    expect_times(officer, line => line.charges[0].starts_at, 1m, [
      ("t1", 238m),
      ("t5", 380m),
      ("t2", 414m),
      ("t3", 559m),
      ("t4", 678m),
    ])
    expect unheated.planned().status == "hurrying"
  })
}

test "a batch in dry air goes ahead of one in damp air that waits for the heater" with scenarios {
  with_factory((officer, worker) => {
    set_heater(officer, 150)
    for (trough, max_celsius, celsius, humidity) in [
      ("t1", 30, 20, 95),
      ("t2", 30, 20, 95),
      ("t3", 24, 24, 60),
    ] {
      rig = Rig(officer, worker, Load { trough, max_celsius })
      _ = rig.controller.sends(reading_form(1000, Celsius(celsius), Percent(humidity)))
    }

    expect_times(officer, line => line.ready_at, 3m, [("t1", 5.8h), ("t3", 7.9h), ("t2", 11.2h)])
    expect read_plan(officer).batches[1].fan_percent == 100
  })
}
