// These tests break each rule in `State.rules` on purpose. The routes never do, so nothing else
// would notice if a rule were weakened or removed.
import ./access { Role }
import ./air { Air, gentlest, Setting }
import ./batch { Recipe }

const start = Moment.epoch()
const night = Air { temperature: 20, humidity: 80 }

fn fresh_batch(trough: Str, max_celsius: units.Temperature = 30) -> Batch {
  recipe = Recipe { target_moisture_percent: 58, max_celsius }
  Batch(trough, 1000, 78, recipe, start)
}

fn factory() -> State {
  var state = State { heater_capacity: 100 }
  for name in ["t1", "t2"] { state.troughs.put(name, Trough { airflow: 900 }) }
  state.rollers.put("r1", Roller {})
  state.batches.put("b1", fresh_batch("t1"))
  state
}

fn is_allowed(role: Role, make_edit: fn(edit State)) -> Bool {
  before = factory()
  var after = copy before, tx = saved_state.fake_tx("someone", start, role.rank)
  make_edit(edit after)
  saved_state.run_rules(before, after, edit tx)
  tx.broken_rule is none
}

test "only an officer changes the equipment" {
  role = each(Role.all)
  may = role is not :worker
  expect is_allowed(role, state => state.heater_capacity = 200) == may
  expect is_allowed(role, state => state.troughs.remove("t2")) == may
  expect is_allowed(role, state => state.rollers.put("r2", Roller {})) == may
  expect is_allowed(role, state => state.rollers.put("r1", Roller { available_from: start })) == may
}

test "a factory has at most 200 troughs and 100 rollers" {
  extra = each(0, 1)
  trough = Trough { airflow: 900 }
  expect is_allowed(
    :officer,
    state => for i in 1..=200 + extra { state.troughs.put("t{i}", trough) },
  ) == (extra == 0)
  expect is_allowed(
    :officer,
    state => for i in 1..=100 + extra { state.rollers.put("r{i}", Roller {}) },
  ) == (extra == 0)
}

test "a worker loads a batch, and only an officer changes its recipe" {
  expect is_allowed(:worker, state => state.batches.put("b2", fresh_batch("t2")))
  expect is_allowed(:officer, state => state.batches.put("b1", fresh_batch("t1", 35)))
  expect not is_allowed(:worker, state => state.batches.put("b1", fresh_batch("t1", 35)))
}

test "a batch has at most 20,000 readings" {
  extra = each(0, 1)
  reading = Reading { at: start, weight: 1000, air: night, setting: gentlest }
  allowed = is_allowed(:worker, state => {
    for i in 0..20_000 + extra { state.readings.put(("b1", "{i}"), reading) }
  })

  expect allowed == (extra == 0)
}

test "a batch has at most 1,000 leaf changes" {
  extra = each(0, 1)
  change = LeafChange { movement: :added(1, none), started_at: start, finished_at: start }
  allowed = is_allowed(:worker, state => {
    for i in 0..1_000 + extra { state.leaf_changes.put(("b1", "{i}"), change) }
  })

  expect allowed == (extra == 0)
}

test "unloading a batch deletes its readings, and no other's" {
  var state = factory()
  reading = Reading { at: start, weight: 1000, air: night, setting: gentlest }
  for id in ["b1", "b10"] { state.readings.put((id, "1"), reading) }
  _ = state.unload("b1", :discarded, start)
  expect state.readings.all().keys() == [("b10", "1")]
}

fn warm(heat: Heat, warmed_to: units.Celsius, valid_until: Moment = start + 1m) -> Command {
  Command { setting: Setting { fan: 100, warming: 1 }, heat, warmed_to, valid_until }
}

test "the commands in force fit the heater together" {
  (second, fits) =
    each((warm(40, 25), true), (warm(40.001, 25), false), (warm(90, 25, start), true))
  allowed = is_allowed(:worker, state => {
    state.batches.put("b2", fresh_batch("t2"))
    state.commands.put("t1", warm(60, 25))
    state.commands.put("t2", second)
  })

  expect allowed == fits
}

test "warm air goes only to a batch that can take it" {
  expect is_allowed(:worker, state => state.commands.put("t1", warm(50, 30)))
  expect not is_allowed(:worker, state => state.commands.put("t1", warm(50, 30.01)))
  expect not is_allowed(:worker, state => state.commands.put("t2", warm(50, 25)))
}
