// Helpers for the tests that run the real server on a simulated network, disk and clock.
import json { Json }
import server/scenarios { Reply, TestClient, anonymous, as_user, wait }
import ./main
import ./units { Celsius, Kilograms, Kilowatts, Percent }

pub fn with_server(scene: fn()) {
  scenarios.run(
    main.main,
    settings: ["ADMIN_NAME=manager", "ADMIN_PASSWORD=manager of the loft"],
    scene,
  )
}

pub fn logged_in(name: Str) -> TestClient {
  login = anonymous().post("/login", "name={name}&password={name}+of+the+loft", :form)
  as_user(name).with_login(login)
}

pub fn try_to_hire(officer: TestClient, name: Str, role: Str) -> Reply {
  form = json.object().put("name", name).put("password", "{name} of the loft").put("role", role)
  officer.post("/people", form.finish())
}

pub fn hire(officer: TestClient, name: Str, role: Str) -> TestClient {
  expect try_to_hire(officer, name, role).status() == 201
  logged_in(name)
}

// Runs `scene` with an officer and a worker, in a factory that has a 200 kW heater, the troughs t1
// to t4 and the roller r1.
pub fn with_factory(scene: fn(TestClient, TestClient)) {
  with_server(() => {
    officer = logged_in("manager")
    expect officer.put("/heater", `{"capacity_kw":200}`).status() == 200
    expect officer.put("/rollers/r1", `{}`).status() == 200
    for n in 1..=4 {
      expect officer.put("/troughs/t{n}", `{"airflow_m3_per_minute":900}`).status() == 200
    }

    scene(officer, hire(officer, "kamala", "worker"))
  })
}

pub fn set_heater(officer: TestClient, kilowatts: Int) {
  form = json.object().put("capacity_kw", kilowatts).finish()
  expect officer.put("/heater", form).status() == 200
}

pub fn start_shift(officer: TestClient, roller: Str, at: Moment) {
  form = json.object().put("available_from", at).finish()
  expect officer.put("/rollers/{roller}", form).status() == 200
}

// Adds the roller if it's new. With no capacity, it takes any weight.
pub fn set_roller(officer: TestClient, roller: Str, capacity: Int?) {
  expect officer.put("/rollers/{roller}", "\{\"capacity_kg\":{json.encode(capacity)}}").status()
    == 200
}

pub fn free_roller(worker: TestClient, roller: Str) {
  expect worker.post("/rollers/{roller}/finish", "").status() == 204
}

// The form that loads a batch. Its defaults make the *usual* one.
pub data Load is Json {
  trough: Text = "t1",
  weight_kg: Int = 1000,
  moisture_percent: Int = 78,
  target_moisture_percent: Int = 58,
  max_celsius: Int = 30,
}

pub fn try_to_load(worker: TestClient, form: Load) -> Reply {
  worker.post("/batches", json.encode(form))
}

// Loads the usual batch, and returns its id. A test that needs its controller too uses a `Rig`.
pub fn load(worker: TestClient, trough: Str) -> Text {
  try_to_load(worker, Load { trough }).text_at("id")
}

pub data Controller { trough: Text, client: TestClient }

pub fn connect(officer: TestClient, trough: Str) -> Controller {
  key = officer.post("/troughs/{trough}/key", "").text_at("key")
  Controller { trough, client: as_user(trough).with_header("authorization", "Bearer {key}") }
}

pub fn reading_form(
  weight: Kilograms,
  celsius: Celsius = 20,
  humidity: Percent = 80,
) -> json.Writer {
  json.object()
    .put("weight_kg", weight)
    .put("air_celsius", celsius)
    .put("humidity_percent", humidity)
}

pub fn Controller.sends(self, take form: json.Writer) -> Reply {
  @client.post("/troughs/{@trough}/readings", form.finish())
}

pub fn Controller.reports(self, weight: Kilograms) -> ignorable Reply {
  @sends(reading_form(weight))
}

pub fn Controller.reports_for(self, at: Moment, weight: Kilograms) -> ignorable Reply {
  @sends(reading_form(weight).put("measured_at", at))
}

// Reports now, and after each of the next `minutes`.
pub fn Controller.begins_with(self, weight: Kilograms, minutes: Int = 0) {
  expect @reports(weight).status() == 200
  @shows(List.filled(minutes, weight))
}

// Reports after each of the next `minutes`, and returns the last reply.
pub fn Controller.goes_on(self, minutes: Int, weight: Kilograms) -> ignorable Reply {
  for _ in 1..minutes {
    wait(1m)
    expect @reports(weight).status() == 200
  }

  wait(1m)
  @reports(weight)
}

// Reports these weights, a minute apart.
pub fn Controller.shows(self, weights: [Kilograms]) {
  for weight in weights { expect @goes_on(1, weight).status() == 200 }
}

pub fn change_form(kind: Str, weight: Kilograms, started_at: Moment) -> json.Writer {
  json.object().put("kind", kind).put("weight_kg", weight).put("started_at", started_at)
}

// A roll that names nothing but its roller.
pub fn roll_form(roller: Str) -> json.Writer { json.object().put("roller", roller) }

pub fn charge_form(roller: Str, weight: Kilograms, started_at: Moment) -> json.Writer {
  roll_form(roller).put("weight_kg", weight).put("started_at", started_at)
}

pub fn last_charge_form(roller: Str, weight: Kilograms, started_at: Moment? = none) -> json.Writer {
  form = roll_form(roller).put("weight_kg", weight).put("last", true)
  if started_at is some(start) { form.put("started_at", start) } else { form }
}

// The plan as a client reads it. These aren't the server's types, so a renamed field fails a test.
pub data SeenPlan is Json { warm_air_kw: Kilowatts, batches: List<SeenLine> }

pub data SeenLine {
  id: Text,
  trough: Text,
  status: Text,
  moisture_percent: Percent,
  drying_percent_per_hour: Percent?,
  fan_percent: Int?,
  warm_air_kw: Kilowatts?,
  ready_at: Moment?,
  rolling: SeenSlot?,
  charges: List<SeenCharge>,
  warnings: List<Text>,
}

pub data SeenSlot { roller: Text, starts_at: Moment, ends_at: Moment }
pub data SeenCharge { roller: Text, starts_at: Moment, ends_at: Moment, weight_kg: Kilograms }

pub fn read_plan(client: TestClient) -> SeenPlan { json.decode<SeenPlan>(client.get("/plan").body) }
