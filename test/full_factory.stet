// Runs the built server with as many troughs and rollers as it allows, on a foggy night when every
// batch wants warm air. Then kills it, and checks that the plan is still whole, and stays so
// when the rollers are so small that every batch needs 100 charges.
import exec
import json { Json }
import settings
import web

const trough_count = 200
const roller_count = 100

type Kilowatts = Decimal(3)
type Kilograms = Decimal(3)
const capacity: Kilowatts = 3_000

data Session is Json { token: Text }
data Key is Json { key: Text }
data Command is Json { warm_air_kw: Kilowatts }
data Slot { roller: Text, starts_at: Moment, ends_at: Moment }
data Charge { roller: Text, starts_at: Moment, ends_at: Moment, weight_kg: Kilograms }
data Line { id: Text, status: Text, rolling: Slot, charges: List<Charge>, warnings: List<Text> }
data Plan is Json { batches: List<Line> }

fn start_server() -> exec.Child {
  program = settings.program("PROGRAM") else panic("PROGRAM isn't set")
  options = exec.Start {
    output: :pipe,
    env: [
      exec.Variable { name: "ADMIN_NAME", value: "manager" },
      exec.Variable { name: "ADMIN_PASSWORD", value: "two leaves and a bud" },
    ],
    overrides: exec.any_environment(),
  }

  :started(server) = exec.start(program, options) else panic("the server didn't start")
  if Exec.stream(server, :output)?.next() is none { panic("the server never became ready") }
  server
}

fn put(client: web.Client, path: Url, body: json.Whole) {
  _ = client.request(path, web.Request { method: "PUT", body: :json(body) })
}

// Returns the trough's controller.
fn add_loaded_trough(officer: web.Client, url: Url, number: Int) -> web.Client {
  put(
    officer,
    "/troughs/t{number}",
    json.object().put("airflow_m3_per_minute", 700 + number).finish(),
  )
  load = json.object()
    .put("trough", "t{number}")
    .put("weight_kg", 1000)
    .put("moisture_percent", 78)
    .put("target_moisture_percent", 58)
    .put("max_celsius", 30)
  _ = officer.post("/batches", :json(load.finish()))
  key = officer.post_json<Key>("/troughs/t{number}/key", `{}`).key
  web.Client { site: web.site(url), auth: web.bearer_from_secret(key, url) }
}

fn check_plan(plan: Plan) {
  slots = plan.batches.map(line => line.rolling)
  if slots.size != trough_count { panic("a batch is missing from the plan") }
  for index, slot in slots {
    for other in slots[..index] {
      if slot.roller == other.roller
          and slot.starts_at < other.ends_at
          and other.starts_at < slot.ends_at {
        panic("two batches are on one roller at once")
      }
    }
  }
}

// Each batch comes to 523.81 kg at its target, which is too much for 99 charges.
const roller_capacity: Kilograms = 5.25

fn check_charges(plan: Plan) {
  if plan.batches.size != trough_count { panic("a batch is missing from the plan") }
  var busy_until = Map<Text, Moment>()
  for line in plan.batches {
    if line.charges.size != 100 { panic("a batch doesn't have 100 charges") }
    is_whole = line.charges.sum(charge => charge.weight_kg) == 523.81
    if is_whole == line.warnings.has("leaf_unplanned") { panic("the charges don't add up") }
    for index, charge in line.charges {
      share: Kilograms = if not is_whole {
        roller_capacity
      } else if index < 10 {
        5.239
      } else {
        5.238
      }

      if charge.weight_kg != share { panic("the charges aren't even") }
      if charge.weight_kg > roller_capacity { panic("a charge is too large") }
      if busy_until.put(charge.roller, charge.ends_at) is some(until) and charge.starts_at < until {
        panic("two charges are on one roller at once")
      }
    }
  }
}

// Takes a charge from the last batch in the plan, which should then be the first.
fn roll_in_charges(officer: web.Client) {
  limit = json.object().put("capacity_kg", roller_capacity).finish()
  for number in 0..roller_count { put(officer, "/rollers/r{number}", limit) }
  before = officer.get_json<Plan>("/plan")
  check_charges(before)

  id = before.batches[trough_count - 1].id
  charge = json.object().put("roller", "r0").put("weight_kg", 5).put("started_at", Clock.now())
  _ = officer.post("/batches/{id}/roll", :json(charge.finish()))
  after = officer.get_json<Plan>("/plan")
  check_charges(after)
  if after.batches[0].id != id or after.batches[0].status != "rolling" {
    panic("the partly rolled batch isn't first")
  }
}

fn main() {
  url = settings.url("URL") else panic("URL isn't set")
  var server = start_server(), officer = web.Client { site: web.site(url) }
  login = `{"name":"manager","password":"two leaves and a bud"}`
  officer.auth = web.bearer_from_secret(officer.post_json<Session>("/login", login).token, url)

  put(officer, "/heater", json.object().put("capacity_kw", capacity).finish())
  for number in 0..roller_count { put(officer, "/rollers/r{number}", `{}`) }
  controllers = List.filled_by(trough_count, number => add_loaded_trough(officer, url, number))

  // Each trough is drier than the one before, so in the first round every report upsets the plan.
  var given = List.filled(trough_count, Kilowatts(0))
  for _ in 0..2 {
    began = Clock.monotonic()
    for number, controller in controllers {
      reading = json.object()
        .put("weight_kg", 1000 - number)
        .put("air_celsius", 18)
        .put("humidity_percent", 100)
      given[number] =
        controller.post_json<Command>("/troughs/t{number}/readings", reading.finish()).warm_air_kw
      if given.sum() > capacity { panic("the heater is overdrawn") }
    }

    if Clock.monotonic() - began >= 20s { panic("a round of reports is too slow") }
  }

  if given.sum() < capacity - 1 { panic("heat is going unused") }

  _ = exec.stop(server, :kill, 0s)
  server = start_server()
  check_plan(officer.get_json<Plan>("/plan"))
  roll_in_charges(officer)
  if exec.stop(server, :term, 10s) is not :exited(0) { panic("the server didn't stop cleanly") }
}
