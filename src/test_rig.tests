// A loaded trough on the real server, with its controller and the people who tend it.
//
// A test either tells the controller what its scale shows, or lets the rig's simulated leaf dry,
// whose true moisture is then known.
import json
import server/scenarios { Reply, TestClient, wait }
import ./air { Air, Setting }
import ./scene {
  change_form, connect, Controller, Load, read_plan, SeenLine, set_roller, try_to_load,
  with_factory,
}
import ./units { Celsius, Kilograms, Kilowatts, Percent }

// `dry` and `water` are the simulated leaf's kilograms, and `told` is the air that it's in.
pub data Rig {
  officer: TestClient,
  worker: TestClient,
  controller: Controller,
  load: Load,
  id: Text,
  loaded_at: Moment,
  dry: F64,
  water: F64,
  told: Setting = Setting { fan: 20 },
  minutes_since_told: Int = 0,
}

// The batch has no reading yet.
pub fn Rig.new(officer: TestClient, worker: TestClient, load: Load) -> Rig {
  (controller, id) = (connect(officer, load.trough), try_to_load(worker, load).text_at("id"))
  water = F64(load.weight_kg * load.moisture_percent) / 100.0
  dry = F64(load.weight_kg) - water
  Rig { officer, worker, controller, load, id, loaded_at: Clock.now(), dry, water }
}

pub fn with_rig(load: Load = Load {}, scene: fn(edit Rig)) {
  with_factory((officer, worker) => {
    var rig = Rig(officer, worker, load)
    scene(edit rig)
  })
}

// The usual batch with a target of 60%, at which it weighs a round 550 kg.
pub const to_550_kg = Load { target_moisture_percent: 60 }

// Runs `scene` with that batch, and the rollers r1, r2 and so on at these capacities.
pub fn with_rollers(capacities: [Int?], load: Load = to_550_kg, scene: fn(edit Rig)) {
  with_rig(load, rig => {
    for index, capacity in capacities { set_roller(rig.officer, "r{index + 1}", capacity) }
    scene(edit rig)
  })
}

// Loads a like batch in another of the factory's troughs.
pub fn Rig.twin_in(self, trough: Str) -> Rig { Rig(@officer, @worker, Load { ..@load, trough }) }

// Minutes count from the loading.
pub fn Rig.at(self, minute: Int) -> Moment { @loaded_at + minute * 1m }

pub fn Rig.path(self) -> Text { "/batches/{@id}" }

// What people record.

pub fn Rig.tries_change(self, take form: json.Writer) -> Reply {
  @worker.post("{@path()}/leaf-changes", form.finish())
}

// Records a leaf change between these minutes, and returns its id.
pub fn Rig.records(
  self,
  kind: Str,
  weight: Kilograms,
  from: Int,
  to: Int,
  moisture: Int? = none,
) -> ignorable Text {
  var form = change_form(kind, weight, @at(from)).put("finished_at", @at(to))
  if moisture is some(percent) { form = form.put("moisture_percent", percent) }
  reply = @tries_change(form)
  expect reply.status() == 201
  reply.text_at("id")
}

pub fn Rig.withdraws(self, change: Str) {
  expect @worker.delete("{@path()}/leaf-changes/{change}").status() == 204
}

pub fn Rig.rolls(self, take form: json.Writer) -> Reply {
  @worker.post("{@path()}/roll", form.finish())
}

// Expects this roll to change nothing, and returns its answer, as in "409 roller_busy".
pub fn Rig.refusal(self, take form: json.Writer) -> Text {
  before = @snapshot()
  reply = @rolls(form)
  expect @snapshot() == before
  "{reply.status()} {reply.text_at("error")}"
}

pub fn Rig.discards(self) {
  expect @officer.post("{@path()}/discard", "").text_at("trough") == @load.trough
}

pub fn Rig.sets_limit(self, max_celsius: Int) {
  form = json.object().put("max_celsius", max_celsius).finish()
  expect @officer.patch(@path(), form).status() == 200
}

// What the server shows.

pub fn Rig.batch(self) -> Reply { @worker.get(@path()) }

pub fn Rig.changes(self) -> Reply { @worker.get("{@path()}/leaf-changes") }

pub fn Rig.change_count(self) -> Int { @changes().int_at("leaf_changes.size") }

// As in "rolled at 60.00% and 550 kg".
pub fn Rig.outcome(self) -> Text {
  seen = @batch()
  weight = seen.json_at("weight_kg").trim_suffix(".000")
  "{seen.text_at("stage")} at {seen.json_at("moisture_percent")}% and {weight} kg"
}

// The batch, its leaf changes, and whether the first roller is free.
pub fn Rig.snapshot(self) -> (Text, Text, Bool) {
  (@batch().body, @changes().body, @worker.get("/equipment").is_time_near("rollers.0.free_at", 0s))
}

// Each line of the plan, as in "t1 ready".
pub fn Rig.queue(self) -> List<Text> {
  read_plan(@worker).batches.map(line => "{line.trough} {line.status}")
}

// The batch's line of the plan.
pub fn Rig.planned(self) -> SeenLine {
  read_plan(@worker).batches.first_where(line => line.id == @id) else panic("it's still withering")
}

// As in `78.00 ["impossible_weight"]`.
pub fn Rig.moisture_and_warnings(self) -> Text {
  line = @planned()
  "{line.moisture_percent} {json.encode(line.warnings)}"
}

pub fn Rig.planned_heat(self) -> Kilowatts { @planned().warm_air_kw else panic("it has a reading") }

pub fn Rig.drying_rate(self) -> Percent {
  @planned().drying_percent_per_hour else panic("its weighings span five minutes")
}

pub fn Rig.ready_at(self) -> Moment { @planned().ready_at else panic("it has a finishing time") }

pub fn Rig.finishing_minute(self) -> F64 { (@ready_at() - @loaded_at).float_seconds() / 60.0 }

// Its planned charges, as in "250 kg on r1 at 45" for minute 45.
pub fn Rig.charges(self) -> List<Text> {
  @planned().charges.map(charge => {
    (weight, minute) = ("{charge.weight_kg}", (charge.starts_at - @loaded_at + 30s) / 1m)
    "{weight.trim_suffix(".000")} kg on {charge.roller} at {minute}"
  })
}

// The simulated leaf.

pub fn Rig.true_moisture(self) -> F64 { 100.0 * @water / (@dry + @water) }

pub fn Rig.weight(self) -> Kilograms {
  Kilograms.from_float(@dry + @water, :half_even) else panic("that's a number")
}

// Adds leaf that's as wet as the rest, or takes some if `kilograms` is negative.
pub fn Rig.gains(edit self, kilograms: F64) {
  factor = 1.0 + kilograms / (@dry + @water)
  @dry *= factor
  @water *= factor
}

// Takes the command in this reply, and returns its kilowatts.
pub fn Rig.obeys(edit self, reply: Reply) -> F64 {
  warmed_to = json.decode<Celsius?>(reply.json_at("warm_to_celsius")) else 20
  @told = Setting { fan: reply.int_at("fan_percent"), warming: warmed_to - 20 }
  @minutes_since_told = 0
  json.decode<F64>(reply.json_at("warm_air_kw"))
}

pub fn Rig.reports(edit self) -> ignorable F64 { @obeys(@controller.reports(@weight())) }

// A minute passes, in which typical leaf dries by its controller's command.
pub fn Rig.dries(edit self) {
  if @minutes_since_told == 10 { @told.warming = 0 }
  @water *= (-0.1 * Air { temperature: 20, humidity: 80 }.drying_power(@told) / 60.0).exp()
  @minutes_since_told += 1
  wait(1m)
}

// Dries for these minutes, and reports after each.
pub fn Rig.runs(edit self, minutes: Int) {
  for _ in 0..minutes {
    @dries()
    @reports()
  }
}
