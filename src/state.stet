// The stored data, and the rules that every change to it has to pass.
import server/saved_state { Tx }
import server/store
import ./access
import ./units { Airflow, Heat }

const max_troughs = 200
const max_rollers = 100

// `airflow` is what its fan moves at full speed.
pub data Trough { airflow: Airflow }

// `available_from` is when its shift begins or its repair ends.
pub data Roller { available_from: Moment? = none }

pub fn Roller.free_at(self, now: Moment) -> Moment { max(now, @available_from else now) }

pub type State {
  pub heater_capacity: Heat = 0,
  pub rollers: store.Table<Text, Roller> = store.Table(),  // by name
  pub troughs: store.Table<Text, Trough> = store.Table(),  // by name
}

pub State is store.Tables

pub const database = saved_state.Database<State>.new()

pub State is saved_state.Stored {
  keeps_members = true

  fn rules(before: State, after: State, edit tx: Tx) {
    // A new table won't compile until it's listed here.
    State { heater_capacity, rollers, troughs } = after

    same_equipment = heater_capacity == before.heater_capacity
      and troughs.all_changes(before.troughs, (_, was, now) => was == now)
      and rollers.all_changes(before.rollers, (_, was, now) => was == now)
    tx.guard_rule("only an officer changes the equipment", same_equipment or access.is_officer(tx))

    tx.guard_rule(
      "the equipment is within its quota",
      troughs.size() <= max_troughs and rollers.size() <= max_rollers,
      message: "There are too many troughs or rollers.",
    )
  }
}
