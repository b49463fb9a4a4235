// These tests break each rule in `State.rules` on purpose. The routes never do, so nothing else
// would notice if a rule were weakened or removed.
import server/api_keys
import server/members { Members }
import server/scenarios
import ./access { Role }
import ./air { Air, Setting }
import ./batch { Recipe }
import ./scene { connect, with_factory }

with scenarios

const start = Moment.epoch()
const night = Air { temperature: 20, humidity: 80 }

fn fresh_batch(trough: Str, max_celsius: units.Temperature = 30) -> Batch {
  recipe = Recipe { target_moisture_percent: 58, max_celsius }
  Batch(trough, 1000, 78, recipe, start)
}

fn factory() -> State {
  var state = State { heater_capacity: 100 }
  for name in ["t1", "t2"] { state.troughs.put(name, Trough { airflow: 900 }) }
  state.rollers.put("r1", Roller {})
  state.batches.put("b1", fresh_batch("t1"))
  state
}

data Caller { id: Text, role: Role = :worker, members: Frozen<Members>? = none }

fn person(role: Role) -> Caller { Caller { id: "someone", role } }

// The controller of t1. Only a running server can issue its key.
fn controller() -> Caller {
  var found: Caller? = none
  with_factory((officer, _) => {
    _ = connect(officer, "t1")
    scenarios.kill()
    members = scenarios.main_host().run_function(() => {
      with saved_state.Store = database.open() { database.members() }
    })

    found = Caller { id: "key:{api_keys.list(members, :team("t1"))[0].id}", members }
  })

  found else panic("the scene has run")
}

fn Caller.tx(self) -> Tx {
  var tx = saved_state.fake_tx(@id, start, @role.rank)
  if @members is some(members) { tx.members = copy members.value }
  tx
}

// The first rule that this change breaks.
fn broken_rule(
  caller: Caller,
  before: State,
  make_edit: fn(edit State) fails error.Error,
) -> Text? {
  var after = copy before, tx = caller.tx()
  make_edit(edit after)
  saved_state.run_rules(before, after, edit tx)
  tx.broken_rule.map(rule => "{rule.text()}")
}

fn is_allowed(role: Role, make_edit: fn(edit State) fails error.Error) -> Bool {
  broken_rule(person(role), factory(), make_edit) is none
}

test "only an officer changes the equipment" {
  role = each(Role.all)
  may = role is not :worker
  expect is_allowed(role, state => state.heater_capacity = 200) == may
  expect is_allowed(role, state => state.troughs.remove("t2")) == may
  expect is_allowed(role, state => state.rollers.put("r2", Roller {})) == may
  expect is_allowed(role, state => state.rollers.put("r1", Roller { available_from: start })) == may
  expect is_allowed(role, state => state.rollers.put("r1", Roller { capacity: 250 })) == may
}

test "a factory has at most 200 troughs and 100 rollers" {
  extra = each(0, 1)
  trough = Trough { airflow: 900 }
  expect is_allowed(
    :officer,
    state => for i in 1..=200 + extra { state.troughs.put("t{i}", trough) },
  ) == (extra == 0)
  expect is_allowed(
    :officer,
    state => for i in 1..=100 + extra { state.rollers.put("r{i}", Roller {}) },
  ) == (extra == 0)
}

test "a worker loads a batch, and only an officer changes its recipe" {
  expect is_allowed(:worker, state => state.batches.put("b2", fresh_batch("t2")))
  expect is_allowed(:officer, state => state.batches.put("b1", fresh_batch("t1", 35)))
  expect not is_allowed(:worker, state => state.batches.put("b1", fresh_batch("t1", 35)))
}

test "a batch has at most 20,000 readings" {
  extra = each(0, 1)
  reading = Reading { at: start, weight: 1000, air: night }
  broken = broken_rule(controller(), factory(), state => {
    for i in 0..20_000 + extra { state.readings.put(("b1", "{i}"), reading) }
  })

  expect (broken is none) == (extra == 0)
}

test "a batch has at most 1,000 leaf changes" {
  extra = each(0, 1)
  change = LeafChange { movement: :added(1, none), started_at: start, finished_at: start }
  allowed = is_allowed(:worker, state => {
    for i in 0..1_000 + extra { state.leaf_changes.put(("b1", "{i}"), change) }
  })

  expect allowed == (extra == 0)
}

test "unloading a batch deletes its readings, and no other's" {
  var state = factory()
  reading = Reading { at: start, weight: 1000, air: night }
  for id in ["b1", "b10"] { state.readings.put((id, "1"), reading) }
  _ = state.unload("b1", :discarded, start)
  expect state.readings.all().keys() == [("b10", "1")]
}

// Gives the batch a reading of air at 20 degrees.
fn State.add_reading(edit self, id: Str, at: Moment = start) {
  @readings.put((id, "1"), Reading { at, weight: 1000, air: night })
  @reestimate(id)
}

// At full fan, these troughs draw 18.09 kW a degree.
fn warm(warming: units.Warming, heat: Heat, valid_until: Moment = start + 1m) -> Command {
  Command { setting: Setting { fan: 100, warming }, heat, warmed_to: 20 + warming, valid_until }
}

// The rule that's broken by giving t1 this command, in a factory that `prepare` has changed.
fn rule_broken_by(command: Command, prepare: fn(edit State) fails error.Error) -> Text? {
  var before = factory()
  before.heater_capacity = 500
  before.add_reading("b1")
  prepare(edit before)
  broken_rule(controller(), before, state => state.commands.put("t1", command))
}

const over_capacity = "warm air is never assigned beyond the heater's capacity"
const over_limit = "warm air is never assigned beyond a batch's temperature limit"
const failed_scale = "warm air is never assigned to a batch whose scale has failed"
const misbooked = "a command's kilowatts are what its warming draws"

test "the commands in force fit the heater together" {
  (capacity, other_ends, fits) = each(
    (Heat(90.45), start + 1m, true),
    (Heat(90.449), start + 1m, false),
    (Heat(36.18), start, true),
  )
  broken = rule_broken_by(warm(2, 36.18), state => {
    state.heater_capacity = capacity
    state.commands.put("t2", warm(3, 54.27, other_ends))
  })

  expect if fits { broken is none } else { broken == over_capacity }
}

test "warm air goes only to a batch that can take it" {
  expect rule_broken_by(warm(10, 180.9), _ => {}) is none
  expect rule_broken_by(warm(10.01, 181.081), _ => {}) == over_limit
  expect rule_broken_by(warm(5, 90.45), state => state.batches.remove("b1")) == over_limit
}

test "a batch goes under a command only if it can take that air, or the command has run out" {
  (limit, ends, is_safe) = each(
    (units.Temperature(25), start + 1ms, true),
    (units.Temperature(24.99), start + 1ms, false),
    (units.Temperature(24.99), start, true),
  )
  var before = factory()
  before.commands.put("t2", warm(5, 90.45, ends))
  broken = broken_rule(person(:worker), before, state => {
    state.batches.put("b2", fresh_batch("t2", limit))
  })

  expect (broken is none) == is_safe
}

test "a command states the temperature that it warms the intake air to" {
  expect rule_broken_by(Command { ..warm(20, 361.8), warmed_to: 30 }, _ => {}) == over_limit
  expect rule_broken_by(Command { ..warm(5, 90.45), warmed_to: 30 }, _ => {}) == over_limit
}

test "warm air needs a reading that's under ten minutes old" {
  command = warm(5, 90.45)
  expect rule_broken_by(command, state => state.add_reading("b1", start - 10m + 1ms)) is none
  expect rule_broken_by(command, state => state.add_reading("b1", start - 10m)) == over_limit
  expect rule_broken_by(command, state => state.add_reading("b1", start + 1ms)) == over_limit
  expect rule_broken_by(command, state => state.batches.put("b1", fresh_batch("t1"))) == over_limit
}

test "warm air stops ten minutes after the last usable weight, if the scale has gone wrong" {
  (age, weight, is_allowed) = each(
    (10m - 1ms, units.ScaleWeight(0), true),
    (10m, units.ScaleWeight(0), false),
    (10m, units.ScaleWeight(1000), true),
  )
  was_weighed = each(false, true)
  broken = rule_broken_by(warm(5, 90.45), state => {
    loaded_at = if was_weighed { start - 1h } else { start - age }
    state.batches.put("b1", Batch { ..fresh_batch("t1"), loaded_at })
    newest = Reading { at: start, weight, air: night }
    state.readings.put(("b1", "1"), newest)
    if was_weighed {
      state.readings.put(("b1", "2"), Reading { ..newest, at: start - age, weight: 1000 })
    }

    state.reestimate("b1")
  })

  expect if is_allowed { broken is none } else { broken == failed_scale }
}

test "a command's kilowatts follow from its warming, its fan and the trough's airflow" {
  expect rule_broken_by(warm(10, each(180.899, 180.901)), _ => {}) == misbooked

  half_fan = Command { ..warm(10, 180.9), setting: Setting { fan: 50, warming: 10 } }
  expect rule_broken_by(half_fan, _ => {}) == misbooked
  expect rule_broken_by(Command { ..half_fan, heat: 90.45 }, _ => {}) is none

  narrow = Trough { airflow: 450 }
  expect rule_broken_by(warm(10, 180.9), state => state.troughs.put("t1", narrow)) == misbooked
  expect rule_broken_by(warm(10, 90.45), state => state.troughs.put("t1", narrow)) is none
}

test "a command has both kilowatts and warming, or neither" {
  unheated = Command.unheated(100, start)
  expect rule_broken_by(unheated, _ => {}) is none
  expect rule_broken_by(warm(0, 50), _ => {}) == over_limit
  expect rule_broken_by(Command { ..unheated, setting: warm(5, 90.45).setting }, _ => {})
    == over_limit
}

const foreign_reading = "only a trough's own controller reports for it"
const foreign_command = "only a trough's own controller takes a command, or gives up its heat"

test "only a trough's own controller adds or changes its readings" {
  var before = factory()
  before.batches.put("b2", fresh_batch("t2"))
  if each(false, true) {
    for id in ["b1", "b2"] { before.add_reading(id, start - 1m) }
  }

  t1 = controller()
  expect broken_rule(t1, before, state => state.add_reading("b1")) is none
  expect broken_rule(t1, before, state => state.add_reading("b2")) == foreign_reading
  expect broken_rule(person(:manager), before, state => state.add_reading("b1")) == foreign_reading
}

test "neither another key nor a revoked one counts as the controller's" {
  t1 = controller()
  expect not access.is_controller(Caller { ..t1, id: "key:other" }.tx(), "t1")

  var tx = t1.tx()
  expect access.is_controller(tx, "t1")
  api_keys.revoke(edit tx, :team("t1"), t1.id.trim_prefix("key:"), keep_listed: true)
  expect not access.is_controller(tx, "t1")
}

test "nobody else replaces a trough's command, or removes one that holds heat" {
  other = if each(false, true) { controller() } else { person(:manager) }
  var before = factory()
  before.commands.put("t2", warm(5, 90.45))
  expect broken_rule(other, before, state => state.commands.put("t2", Command.unheated(0, start)))
    == foreign_command
  expect broken_rule(other, before, state => state.commands.remove("t2")) == foreign_command

  before.commands.put("t2", warm(5, 90.45, valid_until: start))
  expect broken_rule(other, before, state => state.commands.remove("t2")) is none
}

test "a batch that has left its trough is fixed, and so are its leaf changes" {
  rule = "a batch that has left its trough never changes"
  var before = factory()
  before.leaf_changes.put(("b1", "1"), LeafChange {
    movement: :removed(1),
    started_at: start,
    finished_at: start,
  })

  _ = before.unload("b1", each(Stage.rolled, Stage.discarded), start)
  manager = person(:manager)
  expect broken_rule(manager, before, state => state.batches.put("b1", fresh_batch("t1"))) == rule
  expect broken_rule(manager, before, state => state.batches.remove("b1")) == rule
  expect broken_rule(manager, before, state => state.leaf_changes.remove(("b1", "1"))) == rule
}

test "readings are deleted only when their batch is unloaded" {
  var before = factory()
  before.add_reading("b1")
  expect broken_rule(person(:manager), before, state => state.readings.remove(("b1", "1")))
    == "a batch keeps its readings until it leaves its trough"
  expect broken_rule(person(:worker), before, state => { _ = state.unload("b1", :rolled, start) })
    is none
}

test "a batch needs its trough" {
  expect not is_allowed(:manager, state => state.batches.put("b2", fresh_batch("t9")))
  expect not is_allowed(:manager, state => state.troughs.remove("t1"))
}

test "a roller takes a batch only once its shift has begun and its last batch is done" {
  (shift, busy) = (each(0s, 1ms), each(0s, 1ms))
  roller = Roller { available_from: start + shift, rolling_until: start + busy }
  var before = factory()
  before.rollers.put("r1", roller)
  rolling = Roller { ..roller, rolling_until: start + 30m }
  broken = broken_rule(person(:worker), before, state => state.rollers.put("r1", rolling))
  expect (broken is none) == (shift == 0s and busy == 0s)
  expect (broken_rule(person(:officer), before, state => state.rollers.remove("r1")) is none)
    == (busy == 0s)
}

const overloaded = "a roller is never given more than its capacity"

test "a roller takes a charge only if its weight is known to fit" {
  var before = factory()
  before.rollers.put("r1", Roller { capacity: 250 })
  rolling = Roller { capacity: 250, rolling_until: start + 30m, last_charge: 250 }
  (name, officer) = (each("r1", "new"), person(:officer))
  expect broken_rule(officer, before, state => state.rollers.put(name, rolling)) is none
  for wrong in [
    Roller { ..rolling, last_charge: 250.001 },
    Roller { ..rolling, last_charge: none },
  ] {
    expect broken_rule(officer, before, state => state.rollers.put(name, wrong)) == overloaded
  }
}

test "a capacity may be lowered under a charge that's rolling, but the charge can't grow" {
  var before = factory()
  rolling = Roller { capacity: 250, rolling_until: start + 30m, last_charge: 250 }
  before.rollers.put("r1", rolling)
  (lowered, grown) = (Roller { ..rolling, capacity: 100 }, Roller { ..rolling, last_charge: 251 })
  officer = person(:officer)
  expect broken_rule(officer, before, state => state.rollers.put("r1", lowered)) is none
  expect broken_rule(officer, before, state => state.rollers.put("r1", grown)) == overloaded
}

test "a charge is recorded only as the removal that its roller has just taken" {
  rule = "a charge is recorded as a removal of the weight that its roller has just taken"
  charge = LeafChange {
    movement: :removed(250),
    started_at: start,
    finished_at: start,
    roller: "r1",
  }

  (recorded, starts_roller, is_true) = each(
    (charge, true, true),
    (charge, false, false),
    (LeafChange { ..charge, movement: :removed(251) }, true, false),
    (LeafChange { ..charge, movement: :added(250, none) }, true, false),
    (LeafChange { ..charge, roller: "r9" }, true, false),
  )
  var before = factory()
  before.rollers.put("r1", Roller { rolling_until: start, last_charge: 250 })
  broken = broken_rule(person(:worker), before, state => {
    state.record_change("b1", "1", recorded)
    if starts_roller {
      state.rollers.put("r1", Roller { rolling_until: start + 30m, last_charge: 250 })
    }
  })

  expect if is_true { broken is none } else { broken == rule }
}

test "a partly rolled batch gets 20% fan and no warm air, and a plain removal makes no difference" {
  roller = each(some(Text("r1")), none)
  removal = LeafChange { movement: :removed(250), started_at: start, finished_at: start, roller }
  (command, is_rest) = each(
    (Command.unheated(20, start), true),
    (Command.unheated(21, start), false),
    (warm(5, 90.45), false),
  )
  broken = rule_broken_by(command, state => state.record_change("b1", "1", removal))
  expect if is_rest or roller is none {
    broken is none
  } else {
    broken == "a partly rolled batch is given 20% fan and no warm air"
  }
}
