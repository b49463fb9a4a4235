// A loaded trough on the real server, with its controller and the people who tend it.
//
// A test either tells the controller what its scale shows, or lets the rig's simulated leaf dry,
// whose true moisture is then known.
import json
import server/scenarios { Reply, TestClient, wait }
import ./air { Air, Setting }
import ./scene {
  change_form, connect, Controller, Load, read_plan, SeenLine, try_to_load, with_factory,
}
import ./units { Celsius, Kilograms, Percent }

// `dry` and `water` are the simulated leaf's kilograms, and `told` is the air that it's in.
pub data Rig {
  officer: TestClient,
  worker: TestClient,
  controller: Controller,
  id: Text,
  loaded_at: Moment,
  dry: F64,
  water: F64,
  told: Setting = Setting { fan: 20 },
  minutes_since_told: Int = 0,
}

// The batch has no reading yet.
pub fn Rig.new(officer: TestClient, worker: TestClient, load: Load) -> Rig {
  (controller, id) = (connect(officer, load.trough), try_to_load(worker, load).text_at("id"))
  water = F64(load.weight_kg * load.moisture_percent) / 100.0
  dry = F64(load.weight_kg) - water
  Rig { officer, worker, controller, id, loaded_at: Clock.now(), dry, water }
}

pub fn with_rig(load: Load = Load {}, scene: fn(edit Rig)) {
  with_factory((officer, worker) => {
    var rig = Rig(officer, worker, load)
    scene(edit rig)
  })
}

// Minutes count from the loading.
pub fn Rig.at(self, minute: Int) -> Moment { @loaded_at + minute * 1m }

pub fn Rig.path(self) -> Text { "/batches/{@id}" }

// What workers record.

pub fn Rig.tries_change(self, take form: json.Writer) -> Reply {
  @worker.post("{@path()}/leaf-changes", form.finish())
}

// Records a leaf change between these minutes, and returns its id.
pub fn Rig.records(
  self,
  kind: Str,
  weight: Kilograms,
  from: Int,
  to: Int,
  moisture: Int? = none,
) -> ignorable Text {
  var form = change_form(kind, weight, @at(from)).put("finished_at", @at(to))
  if moisture is some(percent) { form = form.put("moisture_percent", percent) }
  reply = @tries_change(form)
  expect reply.status() == 201
  reply.text_at("id")
}

pub fn Rig.withdraws(self, change: Str) {
  expect @worker.delete("{@path()}/leaf-changes/{change}").status() == 204
}

// What the server shows.

pub fn Rig.batch(self) -> Reply { @worker.get(@path()) }

pub fn Rig.changes(self) -> Reply { @worker.get("{@path()}/leaf-changes") }

pub fn Rig.change_count(self) -> Int { @changes().int_at("leaf_changes.size") }

// The batch's line of the plan.
pub fn Rig.planned(self) -> SeenLine {
  read_plan(@worker).batches.first_where(line => line.id == @id) else panic("it's still withering")
}

// As in `78.00 ["impossible_weight"]`.
pub fn Rig.moisture_and_warnings(self) -> Text {
  line = @planned()
  "{line.moisture_percent} {json.encode(line.warnings)}"
}

pub fn Rig.drying_rate(self) -> Percent {
  @planned().drying_percent_per_hour else panic("its weighings span five minutes")
}

pub fn Rig.ready_at(self) -> Moment { @planned().ready_at else panic("it has a finishing time") }

pub fn Rig.finishing_minute(self) -> F64 { (@ready_at() - @loaded_at).float_seconds() / 60.0 }

// The simulated leaf.

pub fn Rig.true_moisture(self) -> F64 { 100.0 * @water / (@dry + @water) }

pub fn Rig.weight(self) -> Kilograms {
  Kilograms.from_float(@dry + @water, :half_even) else panic("that's a number")
}

// Adds leaf that's as wet as the rest, or takes some if `kilograms` is negative.
pub fn Rig.gains(edit self, kilograms: F64) {
  factor = 1.0 + kilograms / (@dry + @water)
  @dry *= factor
  @water *= factor
}

// Takes the command in this reply, and returns its kilowatts.
pub fn Rig.obeys(edit self, reply: Reply) -> F64 {
  warmed_to = json.decode<Celsius?>(reply.json_at("warm_to_celsius")) else 20
  @told = Setting { fan: reply.int_at("fan_percent"), warming: warmed_to - 20 }
  @minutes_since_told = 0
  json.decode<F64>(reply.json_at("warm_air_kw"))
}

pub fn Rig.reports(edit self) -> ignorable F64 { @obeys(@controller.reports(@weight())) }

// A minute passes, in which typical leaf dries by its controller's command.
pub fn Rig.dries(edit self) {
  if @minutes_since_told == 10 { @told.warming = 0 }
  @water *= (-0.1 * Air { temperature: 20, humidity: 80 }.drying_power(@told) / 60.0).exp()
  @minutes_since_told += 1
  wait(1m)
}

// Dries for these minutes, and reports after each.
pub fn Rig.runs(edit self, minutes: Int) {
  for _ in 0..minutes {
    @dries()
    @reports()
  }
}
