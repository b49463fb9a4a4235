// The stored data, and the rules that every change to it has to pass.
import server/saved_state { Tx }
import server/store
import ./access
import ./units { Airflow }

const max_troughs = 200

// `airflow` is what its fan moves at full speed.
pub data Trough { airflow: Airflow }

pub type State {
  pub troughs: store.Table<Text, Trough> = store.Table(),  // by name
}

pub State is store.Tables

pub const database = saved_state.Database<State>.new()

pub State is saved_state.Stored {
  keeps_members = true

  fn rules(before: State, after: State, edit tx: Tx) {
    // A new table won't compile until it's listed here.
    State { troughs } = after

    same_equipment = troughs.all_changes(before.troughs, (_, _, _) => false)
    tx.guard_rule("only an officer changes the equipment", same_equipment or access.is_officer(tx))

    tx.guard_rule(
      "the troughs are within their quota",
      troughs.size() <= max_troughs,
      message: "There are too many troughs.",
    )
  }
}
