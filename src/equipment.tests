import server/scenarios { anonymous }
import ./scene { logged_in, with_server }

test "an officer describes a trough" with scenarios {
  with_server(() => {
    (officer, body) = (logged_in("manager"), `{"airflow_m3_per_minute":900}`)
    expect officer.put("/troughs/t1", body).int_at("airflow_m3_per_minute") == 900
    expect officer.put("/troughs/t1", `{"airflow_m3_per_minute":0}`).status() == 400
    expect anonymous().put("/troughs/t1", body).status() == 401
  })
}
