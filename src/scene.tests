// Helpers for the tests that run the real server on a simulated network, disk and clock.
import json
import server/scenarios { Reply, TestClient, anonymous, as_user, wait }
import ./main
import ./units { Kilograms }

pub fn with_server(scene: fn()) {
  scenarios.run(
    main.main,
    settings: ["ADMIN_NAME=manager", "ADMIN_PASSWORD=manager of the loft"],
    scene,
  )
}

pub fn logged_in(name: Str) -> TestClient {
  login = anonymous().post("/login", "name={name}&password={name}+of+the+loft", :form)
  as_user(name).with_login(login)
}

pub fn try_to_hire(officer: TestClient, name: Str, role: Str) -> Reply {
  form = json.object().put("name", name).put("password", "{name} of the loft").put("role", role)
  officer.post("/people", form.finish())
}

pub fn hire(officer: TestClient, name: Str, role: Str) -> TestClient {
  expect try_to_hire(officer, name, role).status() == 201
  logged_in(name)
}

// Runs `scene` with an officer and a worker, in a factory that has a 200 kW heater, the troughs t1
// to t4 and the roller r1.
pub fn with_factory(scene: fn(TestClient, TestClient)) {
  with_server(() => {
    officer = logged_in("manager")
    expect officer.put("/heater", `{"capacity_kw":200}`).status() == 200
    expect officer.put("/rollers/r1", `{}`).status() == 200
    for n in 1..=4 {
      expect officer.put("/troughs/t{n}", `{"airflow_m3_per_minute":900}`).status() == 200
    }

    scene(officer, hire(officer, "kamala", "worker"))
  })
}

// 1,000 kg of leaf, to go from 78% to 58% in air of up to `max_celsius`.
pub fn load_form(trough: Str, max_celsius: Int = 30) -> Text {
  json.object()
    .put("trough", trough)
    .put("weight_kg", 1000)
    .put("moisture_percent", 78)
    .put("target_moisture_percent", 58)
    .put("max_celsius", max_celsius)
    .finish()
}

// Returns the batch's id.
pub fn load(worker: TestClient, trough: Str) -> Text {
  worker.post("/batches", load_form(trough)).text_at("id")
}

pub data Controller { trough: Text, client: TestClient }

pub fn connect(officer: TestClient, trough: Str) -> Controller {
  key = officer.post("/troughs/{trough}/key", "").text_at("key")
  Controller { trough, client: as_user(trough).with_header("authorization", "Bearer {key}") }
}

// A reading in air of 20 degrees and 80% humidity.
pub fn reading_form(weight: Kilograms) -> json.Writer {
  json.object().put("weight_kg", weight).put("air_celsius", 20).put("humidity_percent", 80)
}

pub fn Controller.reports(self, weight: Kilograms) -> Reply {
  @client.post("/troughs/{@trough}/readings", reading_form(weight).finish())
}

pub fn Controller.reports_for(self, at: Moment, weight: Kilograms) -> Reply {
  @client.post("/troughs/{@trough}/readings", reading_form(weight).put("measured_at", at).finish())
}

// Reports after each of the next `minutes`, and returns the last reply.
pub fn Controller.goes_on(self, minutes: Int, weight: Kilograms) -> Reply {
  for _ in 1..minutes {
    wait(1m)
    expect @reports(weight).status() == 200
  }

  wait(1m)
  @reports(weight)
}

pub fn change_form(kind: Str, weight: Kilograms, started_at: Moment) -> json.Writer {
  json.object().put("kind", kind).put("weight_kg", weight).put("started_at", started_at)
}

// What the plan shows for its first batch, as in `78.00 ["impossible_weight"]`.
pub fn moisture_and_warnings(client: TestClient) -> Text {
  seen = client.get("/plan")
  "{seen.json_at("batches.0.moisture_percent")} {seen.json_at("batches.0.warnings")}"
}

pub fn start_shift(officer: TestClient, roller: Str, at: Moment) {
  form = json.object().put("available_from", at).finish()
  expect officer.put("/rollers/{roller}", form).status() == 200
}
