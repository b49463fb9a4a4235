import server/scenarios { TestClient, wait }
import ./scene { connect, load, Load, start_shift, try_to_load, with_factory }

test "the plan lists the batches in rolling order, with their finishing times" with scenarios {
  with_factory((officer, worker) => {
    start_shift(officer, "r1", Clock.now() + 8h)
    for trough in ["t1", "t2", "t3", "t4"] { _ = load(worker, trough) }
    _ = connect(officer, "t2").reports(1000)
    _ = connect(officer, "t3").reports(580)
    _ = connect(officer, "t4").reports(520)

    seen = officer.get("/plan")
    expected = [
      ("t4", "ready"),
      ("t3", "holding_back"),
      ("t2", "hurrying"),
      ("t1", "awaiting_reading"),
    ]
    for index, (trough, status) in expected {
      expect seen.text_at("batches.{index}.trough") == trough
      expect seen.text_at("batches.{index}.status") == status
    }

    expect seen.is_time_near("batches.0.ready_at", 0s)
    expect seen.is_time_near("batches.0.rolling.starts_at", 8h)
    expect seen.is_time_near("batches.2.rolling.starts_at", 9h)
    expect seen.json_at("batches.2.warm_air_kw") == seen.json_at("warm_air_kw")
    expect seen.json_at("batches.3.rolling") == "null" and seen.json_at("batches.3.charges") == "[]"
  })
}

test "the plan warns of a broken scale, and of a silent trough, which gets no heat" with scenarios {
  with_factory((officer, worker) => {
    _ = load(worker, "t1")
    _ = connect(officer, "t1").reports(0)
    expect officer.get("/plan").json_at("batches.0.warnings") == `["impossible_weight"]`

    wait(10m)
    seen = officer.get("/plan")
    expect seen.text_at("batches.0.warnings.0") == "controller_silent"
    expect seen.json_at("warm_air_kw") == "0.000"
  })
}

test "a roller that's out of service for good doesn't break the plan" with scenarios {
  with_factory((officer, worker) => {
    expect officer.put("/rollers/r1", `{"available_from":"9999-12-31T23:59:59Z"}`).status() == 200
    _ = load(worker, "t1")
    expect connect(officer, "t1").reports(1000).int_at("fan_percent") == 20
    expect officer.get("/plan").json_at("batches.0.rolling") == "null"
  })
}

// Expects these troughs in order, each with this time within `slack` of its own, counted from now.
fn expect_times(officer: TestClient, field: Str, slack: Duration, expected: [(Str, Duration)]) {
  seen = officer.get("/plan")
  for index, (trough, time) in expected {
    expect seen.text_at("batches.{index}.trough") == trough
    at = json.decode<Moment>(seen.json_at("batches.{index}.{field}"))
    expect (at - Clock.now() - time).abs() <= slack
  }
}

test "a batch that needs no heat isn't held back behind those that wait for it" with scenarios {
  with_factory((officer, worker) => {
    for n in 1..=4 { _ = load(worker, "t{n}") }
    _ = officer.put("/troughs/t5", `{"airflow_m3_per_minute":900}`)
    _ = try_to_load(worker, Load { trough: "t5", moisture_percent: 65, max_celsius: 20 })
    for n in 1..=4 { _ = connect(officer, "t{n}").reports(1000) }
    reply = connect(officer, "t5").reports(1000)
    expect reply.int_at("fan_percent") == 100 and reply.json_at("warm_air_kw") == "0.000"

    expect_times(officer, "charges.0.starts_at", 1m, [
      ("t1", 238m),
      ("t5", 380m),
      ("t2", 414m),
      ("t3", 559m),
      ("t4", 678m),
    ])
    expect officer.get("/plan").text_at("batches.1.status") == "hurrying"
  })
}

test "a batch in dry air goes ahead of one in damp air that waits for the heater" with scenarios {
  with_factory((officer, worker) => {
    _ = officer.put("/heater", `{"capacity_kw":150}`)
    for (trough, limit, celsius, humidity) in [
      ("t1", 30, 20, 95),
      ("t2", 30, 20, 95),
      ("t3", 24, 24, 60),
    ] {
      _ = try_to_load(worker, Load { trough, max_celsius: limit })
      form = json.object()
        .put("weight_kg", 1000)
        .put("air_celsius", celsius)
        .put("humidity_percent", humidity)
      _ = connect(officer, trough).client.post("/troughs/{trough}/readings", form.finish())
    }

    expect_times(officer, "ready_at", 3m, [("t1", 5.8h), ("t3", 7.9h), ("t2", 11.2h)])
    expect officer.get("/plan").int_at("batches.1.fan_percent") == 100
  })
}
