// A simulated trough on the real server, whose leaf's true moisture is known.
import json
import server/scenarios { Reply, TestClient, wait }
import ./air { Air, Setting }
import ./scene { change_form, connect, Controller, load, with_factory }
import ./units { Celsius, Kilograms }

// The usual batch in t1. `batch` is its path, and `dry` and `water` are its true kilograms.
pub data Rig {
  officer: TestClient,
  worker: TestClient,
  controller: Controller,
  batch: Text,
  loaded_at: Moment,
  dry: F64 = 220.0,
  water: F64 = 780.0,
  told: Setting = Setting { fan: 20 },
  minutes_since_told: Int = 0,
}

pub fn with_rig(scene: fn(edit Rig)) {
  with_factory((officer, worker) => {
    (controller, batch) = (connect(officer, "t1"), "/batches/{load(worker, "t1")}")
    var rig = Rig { officer, worker, controller, batch, loaded_at: Clock.now() }
    scene(edit rig)
  })
}

pub fn Rig.true_moisture(self) -> F64 { 100.0 * @water / (@dry + @water) }

pub fn Rig.weight(self) -> Kilograms {
  Kilograms.from_float(@dry + @water, :half_even) else panic("that's a number")
}

// Adds leaf that's as wet as the rest, or takes some if `kilograms` is negative.
pub fn Rig.gains(edit self, kilograms: F64) {
  factor = 1.0 + kilograms / (@dry + @water)
  @dry *= factor
  @water *= factor
}

// Takes the command in this reply, and returns its kilowatts.
pub fn Rig.obeys(edit self, reply: Reply) -> F64 {
  warmed_to = json.decode<Celsius?>(reply.json_at("warm_to_celsius")) else 20
  @told = Setting { fan: reply.int_at("fan_percent"), warming: warmed_to - 20 }
  @minutes_since_told = 0
  json.decode<F64>(reply.json_at("warm_air_kw"))
}

pub fn Rig.reports(edit self) -> ignorable F64 { @obeys(@controller.reports(@weight())) }

// A minute passes, in which typical leaf dries by its controller's command.
pub fn Rig.dries(edit self) {
  if @minutes_since_told == 10 { @told.warming = 0 }
  @water *= (-0.1 * Air { temperature: 20, humidity: 80 }.drying_power(@told) / 60.0).exp()
  @minutes_since_told += 1
  wait(1m)
}

// Dries for these minutes, and reports after each.
pub fn Rig.runs(edit self, minutes: Int) {
  for _ in 0..minutes {
    @dries()
    @reports()
  }
}

// Records a leaf change between these minutes.
pub fn Rig.records(self, kind: Str, weight: Kilograms, from: Int, to: Int) {
  form = change_form(kind, weight, @loaded_at + from * 1m).put("finished_at", @loaded_at + to * 1m)
  expect @worker.post("{@batch}/leaf-changes", form.finish()).status() == 201
}

// A number in the batch's line of the plan.
pub fn Rig.planned(self, field: Str) -> F64 {
  json.decode<F64>(@worker.get("/plan").json_at("batches.0.{field}"))
}

pub fn Rig.finishing_minute(self) -> F64 {
  ready_at = json.decode<Moment>(@worker.get("/plan").json_at("batches.0.ready_at"))
  (ready_at - @loaded_at).float_seconds() / 60.0
}
