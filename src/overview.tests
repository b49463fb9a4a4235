import server/scenarios { wait }
import ./scene { connect, load, start_shift, with_factory }

test "the plan lists the batches in rolling order, with their finishing times" with scenarios {
  with_factory((officer, worker) => {
    start_shift(officer, "r1", Clock.now() + 8h)
    for trough in ["t1", "t2", "t3", "t4"] { _ = load(worker, trough) }
    _ = connect(officer, "t2").reports(1000)
    _ = connect(officer, "t3").reports(580)
    _ = connect(officer, "t4").reports(520)

    seen = officer.get("/plan")
    expected = [
      ("t4", "ready"),
      ("t3", "holding_back"),
      ("t2", "hurrying"),
      ("t1", "awaiting_reading"),
    ]
    for index, (trough, status) in expected {
      expect seen.text_at("batches.{index}.trough") == trough
      expect seen.text_at("batches.{index}.status") == status
    }

    expect seen.is_time_near("batches.0.ready_at", 0s)
    expect seen.is_time_near("batches.0.rolling.starts_at", 8h)
    expect seen.is_time_near("batches.2.rolling.starts_at", 9h)
    expect seen.json_at("batches.2.warm_air_kw") == seen.json_at("warm_air_kw")
    expect seen.json_at("batches.3.rolling") == "null" and seen.json_at("batches.3.charges") == "[]"
  })
}

test "the plan warns of a broken scale, and of a silent trough, which gets no heat" with scenarios {
  with_factory((officer, worker) => {
    _ = load(worker, "t1")
    _ = connect(officer, "t1").reports(0)
    expect officer.get("/plan").json_at("batches.0.warnings") == `["impossible_weight"]`

    wait(10m)
    seen = officer.get("/plan")
    expect seen.text_at("batches.0.warnings.0") == "controller_silent"
    expect seen.json_at("warm_air_kw") == "0.000"
  })
}

test "a roller that's out of service for good doesn't break the plan" with scenarios {
  with_factory((officer, worker) => {
    expect officer.put("/rollers/r1", `{"available_from":"9999-12-31T23:59:59Z"}`).status() == 200
    _ = load(worker, "t1")
    expect connect(officer, "t1").reports(1000).int_at("fan_percent") == 20
    expect officer.get("/plan").json_at("batches.0.rolling") == "null"
  })
}
