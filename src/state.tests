// These tests break each rule in `State.rules` on purpose. The routes never do, so nothing else
// would notice if a rule were weakened or removed.
import ./access { Role }

const start = Moment.epoch()

fn factory() -> State {
  var state = State { heater_capacity: 100 }
  for name in ["t1", "t2"] { state.troughs.put(name, Trough { airflow: 900 }) }
  state.rollers.put("r1", Roller {})
  state
}

fn is_allowed(role: Role, make_edit: fn(edit State)) -> Bool {
  before = factory()
  var after = copy before, tx = saved_state.fake_tx("someone", start, role.rank)
  make_edit(edit after)
  saved_state.run_rules(before, after, edit tx)
  tx.broken_rule is none
}

test "only an officer changes the equipment" {
  role = each(Role.all)
  may = role is not :worker
  expect is_allowed(role, state => state.heater_capacity = 200) == may
  expect is_allowed(role, state => state.troughs.remove("t2")) == may
  expect is_allowed(role, state => state.rollers.put("r2", Roller {})) == may
  expect is_allowed(role, state => state.rollers.put("r1", Roller { available_from: start })) == may
}

test "a factory has at most 200 troughs and 100 rollers" {
  extra = each(0, 1)
  trough = Trough { airflow: 900 }
  expect is_allowed(
    :officer,
    state => for i in 1..=200 + extra { state.troughs.put("t{i}", trough) },
  ) == (extra == 0)
  expect is_allowed(
    :officer,
    state => for i in 1..=100 + extra { state.rollers.put("r{i}", Roller {}) },
  ) == (extra == 0)
}
