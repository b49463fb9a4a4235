// Troughs that hold more than a roller takes, through the real server.
import json
import tasks
import server/scenarios { Reply, TestClient }
import ./scene {
  change_form, connect, Controller, load, moisture_and_warnings, start_shift, with_factory,
}
import ./units { Kilograms }

with scenarios

// A factory whose roller, r1, takes 250 kg. Minutes count from `began`.
data Floor { officer: TestClient, worker: TestClient, began: Moment }

fn with_floor(scene: fn(Floor)) {
  with_factory((officer, worker) => {
    floor = Floor { officer, worker, began: Clock.now() }
    floor.sets_capacity("r1", "250")
    scene(floor)
  })
}

fn Floor.sets_capacity(self, roller: Str, capacity: Str) {
  expect @officer.put("/rollers/{roller}", "\{\"capacity_kg\":{capacity}}").status() == 200
}

data Lot { path: Text, scale: Controller }

// Loads leaf that's to go from 78% to 60%, and has its scale show `shown`.
fn Floor.loads(self, trough: Str, shown: Kilograms, loaded: Kilograms = 1000) -> Lot {
  form = json.object()
    .put("trough", trough)
    .put("weight_kg", loaded)
    .put("moisture_percent", 78)
    .put("target_moisture_percent", 60)
    .put("max_celsius", 30)
  path = "/batches/{@worker.post("/batches", form.finish()).text_at("id")}"
  scale = connect(@officer, trough)
  expect scale.reports(shown).status() == 200
  Lot { path, scale }
}

// The charges in this line of the plan, as in "250 kg on r1 at 45" for minute 45.
fn Floor.charges(self, line: Int) -> List<Text> {
  seen = @worker.get("/plan")
  List.filled_by(seen.int_at("batches.{line}.charges.size"), index => {
    charge = "batches.{line}.charges.{index}"
    minute = (json.decode<Moment>(seen.json_at("{charge}.starts_at")) - @began + 30s) / 1m
    weight = seen.json_at("{charge}.weight_kg").trim_suffix(".000")
    "{weight} kg on {seen.text_at("{charge}.roller")} at {minute}"
  })
}

// Each line of the plan, as in "t1 ready".
fn Floor.queue(self) -> List<Text> {
  seen = @worker.get("/plan")
  List.filled_by(seen.int_at("batches.size"), line => {
    "{seen.text_at("batches.{line}.trough")} {seen.text_at("batches.{line}.status")}"
  })
}

test "a batch is paced for its first charge, which follows all those of the batch before" {
  with_floor(floor => {
    shift = json.object().put("available_from", floor.began + 12h).finish()
    expect floor.officer.put("/rollers/r1", shift).json_at("capacity_kg") == "250.000"
    for trough in ["t1", "t2"] { _ = floor.loads(trough, 1000) }
    expect floor.charges(0)
      == ["183.334 kg on r1 at 720", "183.333 kg on r1 at 750", "183.333 kg on r1 at 780"]
    expect floor.charges(1)
      == ["183.334 kg on r1 at 810", "183.333 kg on r1 at 840", "183.333 kg on r1 at 870"]

    seen = floor.worker.get("/plan")
    for line, kilowatts in [29.8, 20.6] {
      expect (json.decode<F64>(seen.json_at("batches.{line}.warm_air_kw")) - kilowatts).abs() < 0.1
    }

    expect seen.json_at("batches.1.rolling")
      == seen.json_at("batches.1.charges.0").replace(`,"weight_kg":183.334`, "")
  })
}

test "a ready batch is shared among the rollers by their capacities" {
  with_floor(floor => {
    floor.sets_capacity("r2", "200")
    _ = floor.loads("t1", 550)
    expect floor.charges(0)
      == ["183.334 kg on r1 at 0", "183.333 kg on r2 at 0", "183.333 kg on r1 at 30"]

    floor.sets_capacity("r2", "null")
    expect floor.charges(0) == ["250 kg on r1 at 0", "300 kg on r2 at 0"]

    // A tie goes by name, and not by which was added first.
    floor.sets_capacity("r0", "50")
    expect floor.charges(0) == ["50 kg on r0 at 0", "250 kg on r1 at 0", "250 kg on r2 at 0"]
  })
}

test "the weight to be rolled follows the target, and is never more than there is" {
  with_floor(floor => {
    floor.sets_capacity("r1", "null")
    lot = floor.loads("t1", 520)
    expect floor.charges(0) == ["520 kg on r1 at 0"]
    expect floor.officer.patch(lot.path, `{"target_moisture_percent":55}`).status() == 200
    expect floor.charges(0)[0].starts_with("488.889 kg")
  })
}

test "the plan warns if 100 charges leave leaf over" {
  (capacity, warnings) = each((55, "[]"), (50, `["leaf_unplanned"]`))
  with_floor(floor => {
    floor.sets_capacity("r1", "{capacity}")
    _ = floor.loads("t1", 5500, loaded: 10_000)
    expect floor.charges(0) == List.filled_by(100, turn => "{capacity} kg on r1 at {30 * turn}")
    expect moisture_and_warnings(floor.worker) == "60.00 {warnings}"
  })
}

fn on(roller: Str) -> json.Writer { json.object().put("roller", roller) }

fn last_charge(roller: Str, weight: Kilograms) -> json.Writer {
  on(roller).put("weight_kg", weight).put("last", true)
}

fn Floor.rolls(self, lot: Lot, take form: json.Writer) -> Reply {
  @worker.post("{lot.path}/roll", form.finish())
}

// All that a refused roll has to leave as it was.
fn Floor.records(self, lot: Lot) -> List<Text> {
  [
    @worker.get(lot.path).body,
    @worker.get("{lot.path}/leaf-changes").body,
    "{@worker.get("/equipment").is_time_near("rollers.0.free_at", 0s)}",
  ]
}

test "with a roller alone, the charge is the batch's estimated weight, which has to fit" {
  with_floor(floor => {
    lot = floor.loads("t1", 250.001)
    before = floor.records(lot)
    refusal = floor.rolls(lot, on("r1"))
    expect refusal.status() == 409 and refusal.text_at("error") == "over_capacity"
    expect floor.records(lot) == before

    _ = lot.scale.goes_on(1, 250)
    expect floor.rolls(lot, on("r1")).json_at("weight_kg") == "250.000"
    expect floor.worker.get(lot.path).text_at("stage") == "rolled"
  })
}

test "a last charge empties a trough whose scale has failed, whatever its estimate" {
  with_floor(floor => {
    lot = floor.loads("t1", 0)
    _ = lot.scale.goes_on(10, 0)
    expect floor.rolls(lot, on("r1")).text_at("error") == "over_capacity"
    expect floor.rolls(lot, last_charge("r1", 240)).json_at("weight_kg") == "240.000"
    expect floor.worker.get(lot.path).text_at("stage") == "rolled"
  })
}

test "lowering a capacity leaves a charge that's rolling alone" {
  with_floor(floor => {
    (first, second) = (floor.loads("t1", 250), floor.loads("t2", 250))
    expect floor.rolls(first, on("r1")).status() == 200
    floor.sets_capacity("r1", "200")
    expect floor.charges(0) == ["125 kg on r1 at 30", "125 kg on r1 at 60"]
    expect floor.rolls(second, on("r1")).text_at("error") == "roller_busy"

    expect floor.worker.post("/rollers/r1/finish", "").status() == 204
    expect floor.rolls(second, on("r1")).text_at("error") == "over_capacity"
  })
}

// A charge that workers began to take at this minute.
fn Floor.charge(self, roller: Str, weight: Kilograms, minute: Int) -> json.Writer {
  on(roller).put("weight_kg", weight).put("started_at", @began + minute * 1m)
}

// At minute 15, a worker records a charge that the scale has shown since minute 12.
fn Floor.rolls_first_charge(self) -> Lot {
  lot = @loads("t1", 550)
  _ = lot.scale.goes_on(11, 550)
  _ = lot.scale.goes_on(4, 300)
  reply = @rolls(lot, @charge("r1", 250, 10))
  expect reply.status() == 200 and reply.json_at("weight_kg") == "250.000"
  expect reply.is_time_near("ends_at", 30m)
  lot
}

test "a charge is a removal that names its roller, and isn't taken for moisture" {
  with_floor(floor => {
    lot = floor.rolls_first_charge()
    _ = lot.scale.goes_on(3, 300)
    if each(false, true) {
      scenarios.power_loss()
      scenarios.start([])
    }

    expect floor.queue() == ["t1 rolling"] and moisture_and_warnings(floor.worker) == "60.00 []"
    expect floor.charges(0) == ["150 kg on r1 at 45", "150 kg on r1 at 75"]

    listed = floor.worker.get("{lot.path}/leaf-changes")
    expect listed.int_at("leaf_changes.size") == 1
    expect listed.text_at("leaf_changes.0.kind") == "removed"
    expect listed.json_at("leaf_changes.0.weight_kg") == "250.000"
    expect listed.text_at("leaf_changes.0.roller") == "r1"
    expect listed.is_time_near("leaf_changes.0.started_at", -8m)
    expect listed.is_time_near("leaf_changes.0.finished_at", -3m)
  })
}

test "the rest of a batch waits for a roller that's free and large enough" {
  with_floor(floor => {
    lot = floor.rolls_first_charge()
    _ = lot.scale.goes_on(5, 300)
    expect floor.rolls(lot, on("r1")).text_at("error") == "roller_busy"

    _ = lot.scale.goes_on(26, 300)
    before = floor.records(lot)
    for form in [on("r1"), last_charge("r1", 250.001), floor.charge("r1", 250.001, 45)] {
      refusal = floor.rolls(lot, copy form)
      expect refusal.status() == 409 and refusal.text_at("error") == "over_capacity"
    }

    expect floor.records(lot) == before
    expect floor.rolls(lot, last_charge("r1", 250)).status() == 200
    expect floor.worker.get(lot.path).text_at("stage") == "rolled"
    expect lot.scale.goes_on(1, 0).int_at("fan_percent") == 0
  })
}

test "a roll in none of its forms, or with an impossible removal, changes nothing" {
  with_floor(floor => {
    floor.sets_capacity("r1", "null")
    lot = floor.loads("t1", 550)
    _ = lot.scale.goes_on(15, 550)
    before = floor.records(lot)
    for form in [
      on("r1").put("weight_kg", 250),
      on("r1").put("started_at", floor.began),
      on("r1").put("last", true),
      on("r1").put("last", false),
      on("r1").put("weight_kg", 250).put("last", false),
      on("r1").put("started_at", floor.began).put("last", true),
      on("r1").put("started_at", floor.began).put("last", false),
      floor.charge("r1", 0, 10),
      floor.charge("r1", 250, -2),  // That's before the loading.
      floor.charge("r1", 250, 17),  // That's in the future.
    ] {
      expect floor.rolls(lot, copy form).status() == 400
    }

    expect floor.rolls(lot, floor.charge("r9", 250, 10)).status() == 404
    refusal = floor.rolls(lot, floor.charge("r1", 550, 10))
    expect refusal.status() == 409 and refusal.text_at("error") == "impossible_change"
    expect floor.records(lot) == before
    expect floor.rolls(lot, floor.charge("r1", 250, 10)).status() == 200
  })
}

test "last may be false in a charge with a weight and a start, which leaves the rest" {
  with_large_rollers(floor => {
    lot = floor.loads("t1", 550)
    _ = lot.scale.goes_on(11, 550)
    _ = lot.scale.goes_on(4, 300)
    expect floor.rolls(lot, floor.charge("r1", 250, 10).put("last", false)).status() == 200
    expect floor.queue() == ["t1 rolling"] and moisture_and_warnings(floor.worker) == "60.00 []"
  })
}

test "a charge with a late start is warned of, as any removal is" {
  with_floor(floor => {
    lot = floor.loads("t1", 550)
    _ = lot.scale.goes_on(10, 300)
    expect floor.rolls(lot, floor.charge("r1", 250, 9)).status() == 200
    _ = lot.scale.goes_on(3, 300)
    expect floor.worker.get("/plan").contains("leaf_change_mismatch")
  })
}

test "of charges that are taken at once, each roller gets one, and only those leave the trough" {
  with_floor(floor => {
    floor.sets_capacity("r2", "250")
    lot = floor.loads("t1", 1000)
    statuses = simulate(only: [], () => tasks.map_index(4, i => {
      floor.rolls(lot, floor.charge("r{i % 2 + 1}", 250, 0)).status()
    }))

    expect statuses.sorted() == [200, 200, 409, 409]
    expect floor.worker.get(lot.path).json_at("weight_kg") == "500.000"
  })
}

// At minute 5, a worker takes a charge from the wet batch in t2, though the one in t1 is ready.
fn Floor.rolls_out_of_turn(self) -> Lot {
  (ready, wet) = (@loads("t1", 550), @loads("t2", 1000))
  for _ in 0..5 {
    _ = ready.scale.goes_on(1, 550)
    expect wet.scale.reports(1000).json_at("warm_air_kw") != "0.000"
  }

  expect @rolls(wet, @charge("r1", 250, 4)).status() == 200
  wet
}

fn Floor.withdraws_first_change(self, lot: Lot) {
  change = @worker.get("{lot.path}/leaf-changes").text_at("leaf_changes.0.id")
  expect @worker.delete("{lot.path}/leaf-changes/{change}").status() == 204
}

test "a partly rolled batch goes first, at its present weight, and is neither hurried nor warmed" {
  with_floor(floor => {
    wet = floor.rolls_out_of_turn()
    expect floor.queue() == ["t2 rolling", "t1 ready"]
    expect moisture_and_warnings(floor.worker) == "78.00 []"
    expect floor.charges(0) == ["250 kg on r1 at 35", "250 kg on r1 at 65", "250 kg on r1 at 95"]
    expect floor.charges(1)[0] == "183.334 kg on r1 at 125"

    seen = floor.worker.get("/plan")
    expect seen.is_time_near("batches.0.ready_at", 0s)
    expect seen.int_at("batches.0.fan_percent") == 20 and seen.json_at("warm_air_kw") == "0.000"

    reply = wet.scale.goes_on(1, 750)
    expect reply.int_at("fan_percent") == 20 and reply.json_at("warm_air_kw") == "0.000"
  })
}

test "withdrawing its only charge puts a batch back in its place, and doesn't free the roller" {
  with_floor(floor => {
    floor.withdraws_first_change(floor.rolls_out_of_turn())
    expect floor.queue() == ["t1 ready", "t2 hurrying"]
    expect floor.charges(0)[0] == "183.334 kg on r1 at 35"
    expect floor.charges(1).map(charge => charge.cut(' ').0) == ["183.334", "183.333", "183.333"]
  })
}

test "partly rolled batches go by when their first standing charges were recorded" {
  with_floor(floor => {
    (first, second) = (floor.loads("t1", 1000), floor.loads("t2", 1000))
    scenarios.wait(5m)
    removal = change_form("removed", 10, floor.began).finish()
    expect floor.worker.post("{first.path}/leaf-changes", removal).status() == 201

    // Each has an earlier start than the one before, which counts for nothing.
    for (lot, minute) in [(second, 4), (first, 3), (second, 2)] {
      expect floor.rolls(lot, floor.charge("r1", 100, minute)).status() == 200
      expect floor.worker.post("/rollers/r1/finish", "").status() == 204
    }

    expect floor.queue() == ["t2 rolling", "t1 rolling"]
    floor.withdraws_first_change(second)
    expect floor.queue() == ["t1 rolling", "t2 rolling"]
  })
}

fn Floor.loads_unweighed(self, trough: Str) -> Lot {
  Lot { path: "/batches/{load(@worker, trough)}", scale: connect(@officer, trough) }
}

test "a partly rolled batch isn't planned until it has a reading" {
  with_floor(floor => {
    lot = floor.loads_unweighed("t1")
    expect floor.rolls(lot, floor.charge("r1", 250, 0)).status() == 200
    expect floor.queue() == ["t1 awaiting_reading"] and floor.charges(0).is_empty()
    expect lot.scale.reports(750).int_at("fan_percent") == 20
    expect floor.queue() == ["t1 rolling"] and floor.charges(0).size == 3
  })
}

type Share = Int where 1 <= it <= 250
type Delay = Int where 0 <= it <= 3

// A charge that's recorded this many minutes after the scale has shown half of it gone, and is
// followed by this many more reports.
data Turn { kilograms: Share, recorded_after: Delay, pause: Delay }

test "however a trough's charges are spaced, the leaf that they take isn't moisture" (
  turns: [Turn; 3],
) {
  set_time_limit(120s)
  with_floor(floor => {
    lot = floor.loads("t1", 880)
    _ = lot.scale.goes_on(3, 880)
    var left: Kilograms = 880
    for turn in turns {
      weight = Kilograms(turn.kilograms)
      form = on("r1").put("weight_kg", weight).put("started_at", Clock.now())
      _ = lot.scale.goes_on(1, left - weight.div(2, :half_even))
      left -= weight
      for _ in 0..turn.recorded_after { _ = lot.scale.goes_on(1, left) }
      expect floor.rolls(lot, form).status() == 200
      expect floor.worker.post("/rollers/r1/finish", "").status() == 204
      for _ in 0..turn.pause { _ = lot.scale.goes_on(1, left) }
      expect moisture_and_warnings(floor.worker) == "75.00 []"
    }

    _ = lot.scale.goes_on(3, left)
    expect moisture_and_warnings(floor.worker) == "75.00 []"
    expect floor.worker.get(lot.path).json_at("weight_kg") == "{left}"
  })
}

// A last charge that workers began to lift this long after minute 0.
fn Floor.emptying(self, roller: Str, weight: Kilograms, start: Duration) -> json.Writer {
  last_charge(roller, weight).put("started_at", @began + start)
}

// The scale shows these weights, a minute apart.
fn Lot.shows(self, weights: [Kilograms]) {
  for weight in weights { expect @scale.goes_on(1, weight).status() == 200 }
}

// As in "rolled at 60.00% and 550 kg".
fn Floor.outcome(self, lot: Lot) -> Text {
  seen = @worker.get(lot.path)
  weight = seen.json_at("weight_kg").trim_suffix(".000")
  "{seen.text_at("stage")} at {seen.json_at("moisture_percent")}% and {weight} kg"
}

fn Floor.change_count(self, lot: Lot) -> Int {
  @worker.get("{lot.path}/leaf-changes").int_at("leaf_changes.size")
}

// A factory whose rollers, r1 and r2, take any weight.
fn with_large_rollers(scene: fn(Floor)) {
  with_floor(floor => {
    for roller in ["r1", "r2"] { floor.sets_capacity(roller, "null") }
    scene(floor)
  })
}

// It's minute 16, and workers have been lifting out 550 kg at 60% since minute 10.
fn Floor.lifts_everything(self) -> Lot {
  lot = @loads("t1", 550)
  _ = lot.scale.goes_on(10, 550)
  lot.shows([440, 330, 220, 110, 0, 0])
  lot
}

test "the lifting of a last charge with a start isn't drying, whatever the charge weighs" {
  weight = each(Kilograms(550), Kilograms(530), Kilograms(600))
  with_large_rollers(floor => {
    lot = floor.lifts_everything()
    reply = floor.rolls(lot, floor.emptying("r1", weight, 10m))
    expect reply.status() == 200 and reply.json_at("weight_kg") == "{weight}"
    expect floor.worker.get("/equipment").is_time_near("rollers.0.free_at", 30m)
    expect floor.outcome(lot) == "rolled at 60.00% and 550 kg" and floor.change_count(lot) == 0

    before = floor.records(lot)
    scenarios.power_loss()
    scenarios.start([])
    expect floor.records(lot) == before
    expect lot.scale.goes_on(1, 0).int_at("fan_percent") == 0
  })
}

test "a rolled batch keeps its last weight from over two minutes before the start" {
  (start, outcome, weighed) =
    each((10.5m, "rolled at 60.00% and 550 kg", 8m), (7.5m, "rolled at 60.71% and 560 kg", 5m))
  with_large_rollers(floor => {
    lot = floor.loads("t1", 560)
    lot.shows([560, 560, 560, 560, 560, 550, 550, 550, 500, 500, 500, 500])
    expect floor.rolls(lot, floor.emptying("r1", 550, start)).status() == 200
    expect floor.outcome(lot) == outcome
    expect floor.worker.get(lot.path).is_time_near("weighed_at", weighed - 12m)
  })
}

test "the drying between a first charge and the last still counts" {
  with_large_rollers(floor => {
    lot = floor.rolls_first_charge()
    _ = lot.scale.goes_on(14, 300)
    _ = lot.scale.goes_on(16, 290)
    lot.shows([200, 130, 0, 0])
    expect floor.rolls(lot, floor.emptying("r1", 290, 45m)).status() == 200
    expect floor.outcome(lot) == "rolled at 58.62% and 290 kg" and floor.change_count(lot) == 1
  })
}

test "a charge that was lifted along with the last still counts" {
  with_large_rollers(floor => {
    lot = floor.loads("t1", 550)
    _ = lot.scale.goes_on(10, 550)
    lot.shows([400, 300])
    expect floor.rolls(lot, floor.charge("r1", 250, 10)).status() == 200
    lot.shows([300, 300, 200, 0, 0])
    expect floor.rolls(lot, floor.emptying("r2", 300, 10m)).status() == 200
    expect floor.outcome(lot) == "rolled at 60.00% and 300 kg"
  })
}

test "a trough that's emptied with no start keeps the estimate that it had" {
  (action, body, stage) = each(
    ("roll", `{"roller":"r1","weight_kg":550,"last":true}`, "rolled"),
    ("roll", `{"roller":"r1"}`, "rolled"),
    ("discard", "", "discarded"),
  )
  with_large_rollers(floor => {
    lot = floor.lifts_everything()
    expect floor.officer.post("{lot.path}/{action}", body).status() == 200
    expect floor.outcome(lot) == "{stage} at 33.33% and 330 kg"
  })
}

// As in "409 roller_busy".
fn Floor.refusal(self, lot: Lot, take form: json.Writer) -> Text {
  before = @records(lot)
  reply = @rolls(lot, form)
  expect @records(lot) == before
  "{reply.status()} {reply.text_at("error")}"
}

test "a last charge's start is checked like any other's, and a refusal changes nothing" {
  with_floor(floor => {
    lot = floor.lifts_everything()
    for (form, refusal) in [
      (on("r1").put("started_at", floor.began + 10m).put("last", true), "400 bad_request"),
      (floor.emptying("r1", 550, 20m), "400 future_time"),
      (floor.emptying("r9", 550, 20m), "400 future_time"),
      (floor.emptying("r1", 550, -5m), "400 bad_request"),
      (floor.emptying("r9", 550, 10m), "404 not_found"),
      (floor.emptying("r1", 550, 10m), "409 over_capacity"),
    ] {
      expect floor.refusal(lot, copy form) == refusal
    }

    expect floor.outcome(lot) == "withering at 33.33% and 330 kg"
    expect floor.rolls(lot, floor.emptying("r1", 250, 10m)).status() == 200
    expect floor.outcome(lot) == "rolled at 60.00% and 550 kg"
    expect floor.refusal(lot, floor.emptying("r1", 550, 20m)) == "409 batch_unloaded"
  })
}

test "a last charge is refused if a leaf change needs the weights that it would ignore" {
  with_floor(floor => {
    lot = floor.loads("t1", 300)
    _ = lot.scale.goes_on(15, 550)
    removal = change_form("removed", 400, floor.began + 10m).finish()
    expect floor.worker.post("{lot.path}/leaf-changes", removal).status() == 201

    expect floor.refusal(lot, floor.emptying("r1", 251, 2.5m)) == "409 over_capacity"
    expect floor.refusal(lot, floor.emptying("r1", 150, 2.5m)) == "409 impossible_change"
    expect floor.rolls(lot, floor.emptying("r1", 150, 10m)).status() == 200
    expect floor.outcome(lot) == "rolled at 60.00% and 150 kg"
  })
}

test "a batch that's lifted from before its first reading keeps the figures of its loading" {
  with_large_rollers(floor => {
    lot = floor.lifts_everything()
    expect floor.rolls(lot, floor.emptying("r1", 550, 1m)).status() == 200
    expect floor.outcome(lot) == "rolled at 78.00% and 1000 kg"
    expect floor.worker.get(lot.path).json_at("weighed_at") == "null"
  })
}

test "of last charges that are recorded at once, one counts, whatever the scale reports meanwhile" {
  with_large_rollers(floor => {
    lot = floor.lifts_everything()
    statuses = simulate(only: [], () => tasks.map_index(3, i => {
      if i == 0 { return lot.scale.reports(400).status() }
      floor.rolls(lot, floor.emptying("r{i}", 550, 10m)).status()
    }))

    expect statuses[0] == 200 and statuses[1..].sorted() == [200, 409]
    expect floor.outcome(lot) == "rolled at 60.00% and 550 kg"
  })
}

type Minute = Int where 3 <= it <= 20
type Basket = Int where 1 <= it <= 20
type Shown = Int where 0 <= it <= 1_000
type Work = adds | adds_wet | removes | rolls

// Leaf that workers began to move at this minute.
data Errand { work: Work, kilograms: Basket, minute: Minute }

fn Floor.runs(self, lot: Lot, errand: Errand) {
  (weight, at) = (Kilograms(errand.kilograms), @began + errand.minute * 1m)
  if errand.work is :rolls {
    expect @rolls(lot, @charge("r2", weight, errand.minute)).status() == 200
    expect @worker.post("/rollers/r2/finish", "").status() == 204
    return
  }

  kind = if errand.work is :removes { "removed" } else { "added" }
  var form = change_form(kind, weight, at).put("finished_at", at)
  if errand.work is :adds_wet { form = form.put("moisture_percent", 85) }
  expect @worker.post("{lot.path}/leaf-changes", form.finish()).status() == 201
}

// The twin has the same history, but its scale stops reporting two minutes before the start.
test "whatever the scale shows of a last charge, the batch keeps its unlifted twin's figures" (
  start: Minute,
  loss_per_minute: Basket,
  errands: [Errand?; 2],
  shown_meanwhile: [Shown; 4],
  charge: Share,
) {
  set_time_limit(120s)
  with_large_rollers(floor => {
    (lot, twin) = (floor.loads_unweighed("t1"), floor.loads_unweighed("t2"))
    scenarios.wait(30m)
    cutoff = floor.began + (start - 2) * 1m
    for turn, shown in shown_meanwhile {
      expect lot.scale.reports_for(cutoff + turn * 3m, Kilograms(shown)).status() == 200
    }

    for either in [lot, twin] {
      expect either.scale.reports_for(floor.began + 10s, 1000).status() == 200
      for minute in 1..=start - 2 {
        weight = Kilograms(1000 - minute * loss_per_minute)
        expect either.scale.reports_for(floor.began + minute * 1m - 1ms, weight).status() == 200
      }

      for errand in errands { floor.runs(either, errand else continue) }
    }

    expect floor.rolls(lot, floor.emptying("r1", Kilograms(charge), start * 1m)).status() == 200
    (kept, unlifted) = (floor.worker.get(lot.path), floor.worker.get(twin.path))
    for figure in ["weight_kg", "weighed_at", "moisture_percent", "drying_percent_per_hour"] {
      expect kept.json_at(figure) == unlifted.json_at(figure)
    }

    expect floor.change_count(lot) == floor.change_count(twin)
  })
}

test "a batch is still paced for a roller's shift once the roller is given a capacity" {
  with_factory((officer, worker) => {
    floor = Floor { officer, worker, began: Clock.now() }
    start_shift(officer, "r1", floor.began + 12h)
    for body in [`{"capacity_kg":250}`, `{}`] {
      roller = officer.put("/rollers/r1", body)
      expect roller.is_time_near("free_at", 12h) and roller.json_at("capacity_kg") == "250.000"
    }

    lot = floor.loads("t1", 1000)
    expect (json.decode<F64>(lot.scale.reports(1000).json_at("warm_air_kw")) - 29.8).abs() < 0.1

    freed = officer.put("/rollers/r1", `{"available_from":null}`)
    expect freed.is_time_near("free_at", 0s) and freed.json_at("capacity_kg") == "250.000"
    expect lot.scale.goes_on(1, 1000).json_at("warm_air_kw") == "180.900"
  })
}

// A factory whose rollers, r1 and r2, each take 250 kg.
fn with_two_rollers(scene: fn(Floor)) {
  with_floor(floor => {
    floor.sets_capacity("r2", "250")
    scene(floor)
  })
}

test "a batch's charges are even, and are the same after a restart" {
  with_two_rollers(floor => {
    _ = floor.loads("t1", 550)
    even: List<Text> = ["183.334 kg on r1 at 0", "183.333 kg on r2 at 0", "183.333 kg on r1 at 30"]
    expect floor.charges(0) == even

    scenarios.power_loss()
    scenarios.start([])
    expect floor.charges(0) == even
  })
}

test "a gram too many takes another charge, and leftover grams go to the first charges" {
  with_two_rollers(floor => {
    lot = floor.loads("t1", 500)
    expect floor.charges(0) == ["250 kg on r1 at 0", "250 kg on r2 at 0"]

    lot.shows([500.001])
    expect floor.charges(0)
      == ["166.667 kg on r1 at 1", "166.667 kg on r2 at 1", "166.667 kg on r1 at 31"]

    lot.shows([500.003])
    expect floor.charges(0)
      == ["166.668 kg on r1 at 2", "166.668 kg on r2 at 2", "166.667 kg on r1 at 32"]
  })
}

test "a batch that fits one roller isn't spread to another that's idle" {
  with_two_rollers(floor => {
    _ = floor.loads("t1", 220, loaded: 400)
    expect floor.charges(0) == ["220 kg on r1 at 0"]
  })
}

test "each batch is evened by itself, and keeps its times and its warm air" {
  with_floor(floor => {
    start_shift(floor.officer, "r1", floor.began + 12h)
    _ = floor.loads("t1", 1000)
    _ = floor.loads("t2", 600, loaded: 600)
    expect floor.charges(0)
      == ["183.334 kg on r1 at 720", "183.333 kg on r1 at 750", "183.333 kg on r1 at 780"]
    expect floor.charges(1) == ["165 kg on r1 at 810", "165 kg on r1 at 840"]

    seen = floor.worker.get("/plan")
    for line, kilowatts in [29.8, 20.6] {
      expect (json.decode<F64>(seen.json_at("batches.{line}.warm_air_kw")) - kilowatts).abs() < 0.1
    }
  })
}

test "a roller that takes any weight gets an even share, or everything if it's first" {
  with_large_rollers(floor => {
    floor.sets_capacity("r1", "400")
    _ = floor.loads("t1", 550)
    expect floor.charges(0) == ["275 kg on r1 at 0", "275 kg on r2 at 0"]

    floor.sets_capacity("r1", "null")
    floor.sets_capacity("r2", "400")
    expect floor.charges(0) == ["550 kg on r1 at 0"]
  })
}

test "a worker may roll more or less than was planned, and what's left is evened" {
  (rolled, share) = each((Kilograms(200), 175), (Kilograms(50), 250))
  with_two_rollers(floor => {
    lot = floor.loads("t1", 550)
    _ = lot.scale.goes_on(11, 550)
    _ = lot.scale.goes_on(4, 550 - rolled)
    reply = floor.rolls(lot, floor.charge("r1", rolled, 10))
    expect reply.status() == 200 and reply.json_at("weight_kg") == "{rolled}"

    listed = floor.worker.get("{lot.path}/leaf-changes")
    expect listed.json_at("leaf_changes.0.weight_kg") == "{rolled}"
    expect floor.queue() == ["t1 rolling"] and moisture_and_warnings(floor.worker) == "60.00 []"
    expect floor.charges(0) == ["{share} kg on r2 at 15", "{share} kg on r1 at 45"]
  })
}

test "a wet batch's charges share what it will weigh at its target" {
  with_floor(floor => {
    for roller in ["r1", "r2"] { floor.sets_capacity(roller, "400") }
    expect floor.loads_unweighed("t1").scale.reports(990).status() == 200

    seen = floor.worker.get("/plan")
    expect seen.int_at("batches.0.charges.size") == 2
    for index, roller in ["r1", "r2"] {
      charge = "batches.0.charges.{index}"
      expect seen.text_at("{charge}.roller") == roller
      expect seen.json_at("{charge}.weight_kg") == "261.905"
      expect seen.json_at("{charge}.starts_at") == seen.json_at("batches.0.ready_at")
    }
  })
}
