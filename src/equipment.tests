import server/scenarios { anonymous }
import ./scene { hire, logged_in, with_factory, with_server }

test "an officer describes a trough" with scenarios {
  with_server(() => {
    (officer, body) = (logged_in("manager"), `{"airflow_m3_per_minute":900}`)
    expect officer.put("/troughs/t1", body).int_at("airflow_m3_per_minute") == 900
    expect officer.put("/troughs/t1", `{"airflow_m3_per_minute":0}`).status() == 400
    expect anonymous().put("/troughs/t1", body).status() == 401
  })
}

test "a worker sees the equipment that an officer keeps up" with scenarios {
  with_server(() => {
    officer = logged_in("manager")
    worker = hire(officer, "kamala", "worker")
    expect officer.put("/heater", `{"capacity_kw":350.5}`).status() == 200
    expect officer.put("/rollers/r1", `{"available_from":"2027-03-02T04:00:00+05:30"}`).status()
      == 200
    expect officer.put("/rollers/r2", `{}`).status() == 200
    expect officer.delete("/rollers/r2").status() == 204
    expect officer.delete("/troughs/t1").status() == 404
    expect worker.put("/heater", `{"capacity_kw":900}`).status() == 403

    seen = worker.get("/equipment")
    expect seen.json_at("heater.capacity_kw") == "350.500"
    expect seen.json_at("rollers")
      == `[{"name":"r1","free_at":"2027-03-01T22:30:00.000Z","capacity_kg":null}]`
  })
}

test "a roller keeps its capacity until an officer changes or removes it" with scenarios {
  with_factory((officer, worker) => {
    for (body, capacity) in [
      (`{"capacity_kg":250}`, "250.000"),
      (`{"available_from":"2027-03-01T21:00:00Z"}`, "250.000"),
      (`{"capacity_kg":0.001}`, "0.001"),
      (`{"capacity_kg":100000}`, "100000.000"),
      (`{"capacity_kg":null}`, "null"),
    ] {
      expect officer.put("/rollers/r1", body).json_at("capacity_kg") == capacity
      expect worker.get("/equipment").json_at("rollers.0.capacity_kg") == capacity
    }

    for body in [`{"capacity_kg":0}`, `{"capacity_kg":-1}`, `{"capacity_kg":100000.001}`] {
      expect officer.put("/rollers/r1", body).status() == 400
    }

    expect worker.put("/rollers/r1", `{"capacity_kg":250}`).status() == 403
  })
}
