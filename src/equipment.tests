import server/scenarios { anonymous }
import ./scene { hire, logged_in, with_server }

test "an officer describes a trough" with scenarios {
  with_server(() => {
    (officer, body) = (logged_in("manager"), `{"airflow_m3_per_minute":900}`)
    expect officer.put("/troughs/t1", body).int_at("airflow_m3_per_minute") == 900
    expect officer.put("/troughs/t1", `{"airflow_m3_per_minute":0}`).status() == 400
    expect anonymous().put("/troughs/t1", body).status() == 401
  })
}

test "a worker sees the equipment that an officer keeps up" with scenarios {
  with_server(() => {
    officer = logged_in("manager")
    worker = hire(officer, "kamala", "worker")
    expect officer.put("/heater", `{"capacity_kw":350.5}`).status() == 200
    expect officer.put("/rollers/r1", `{"available_from":"2027-03-02T04:00:00+05:30"}`).status()
      == 200
    expect officer.put("/rollers/r2", `{}`).status() == 200
    expect officer.delete("/rollers/r2").status() == 204
    expect officer.delete("/troughs/t1").status() == 404
    expect worker.put("/heater", `{"capacity_kw":900}`).status() == 403

    seen = worker.get("/equipment")
    expect seen.json_at("heater.capacity_kw") == "350.500"
    expect seen.json_at("rollers") == `[{"name":"r1","free_at":"2027-03-01T22:30:00.000Z"}]`
  })
}
