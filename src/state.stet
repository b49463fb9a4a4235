// The stored data, and the ways in which routes change it.
part history, state_rules

import error
import server/saved_state { Tx }
import server/store
import ./access
import ./batch { Batch, Estimate, estimate_from, margin, Stage }
import ./command { Command }
import ./leaf_change { LeafChange }
import ./reading { Reading }
import ./units { Airflow, Heat, LeafWeight, Temperature }

const max_troughs = 200
const max_rollers = 100

// A reading every five seconds for longer than a day.
const max_readings_per_batch = 20_000
const max_changes_per_batch = 1_000

// `airflow` is what its fan moves at full speed.
pub data Trough { airflow: Airflow }

// `available_from` is when its shift begins or its repair ends. One with no `capacity` takes any
// weight. `last_charge` is the weight that it took most recently.
pub data Roller {
  available_from: Moment? = none,
  rolling_until: Moment? = none,
  capacity: LeafWeight? = none,
  last_charge: LeafWeight? = none,
}

pub fn Roller.free_at(self, now: Moment) -> Moment {
  claim result == now or @available_from == result or @rolling_until == result

  max(now, max(@available_from else now, @rolling_until else now))
}

// Only a withering batch is found by its trough, and no two can share one.
pub data BatchIndexes { trough: store.Index<Text> }

pub BatchIndexes is store.Indexes<Text, Batch> {
  fn add_keys(edit self, _id: Text, batch: Batch) {
    if batch.stage is :withering { @trough.add_unique(batch.trough) }
  }
}

// A batch's charges are found by its id, so that a plan doesn't have to read its other changes.
pub data ChangeIndexes { charges: store.Index<Text> }

pub ChangeIndexes is store.Indexes<(Text, Text), LeafChange> {
  fn add_keys(edit self, key: (Text, Text), change: LeafChange) {
    if change.roller is not none { @charges.add(key.0) }
  }
}

pub type State {
  pub heater_capacity: Heat = 0,
  pub rollers: store.Table<Text, Roller> = store.Table(),  // by name
  pub troughs: store.Table<Text, Trough> = store.Table(),  // by name
  pub batches: store.Table<Text, Batch, store.InMemory, BatchIndexes> = store.Table(),
  pub readings: store.Table<(Text, Text), Reading> = store.Table(),  // by batch and id
  pub leaf_changes: store.Table<(Text, Text), LeafChange, store.InMemory, ChangeIndexes> =
    store.Table(),  // by batch and id
  pub commands: store.Table<Text, Command> = store.Table(),  // each trough's latest
}

pub State is store.Tables

pub const database = saved_state.Database<State>.new()

// The batch that's withering in this trough, and its id.
pub fn State.batch_in(self, trough: Str) -> (Text, Batch)? {
  claim if result is some((id, batch)) {
    identical(@batches.row(id), some(batch))
      and batch.trough == trough
      and batch.stage is :withering
  }

  @batches.find(it => it.trough, trough)
}

pub fn State.require_empty_trough(self, trough: Str) {
  if not @troughs.has(trough) { fail error.not_found("There's no such trough.") }
  if @batch_in(trough) is not none {
    fail error.conflict("That trough holds a batch.", code: "trough_in_use")
  }
}

// An emptied trough keeps the last batch's warm air until its controller next reports.
pub fn State.require_cool_trough(self, trough: Str, limit: Temperature, now: Moment) {
  command = @commands.get(trough) else return
  if command.watts_at(now) > 0 and command.warmed_to is some(stated) and stated > limit {
    fail error.conflict(
      "That trough's warm air is too hot for this batch. Try again once it has stopped.",
      code: "trough_too_warm",
    )
  }
}

// The withering batches and their ids, in the order that they were loaded.
pub fn State.withering_batches(self) -> List<(Text, Batch)> {
  claim every id: Text {
    if @batches.row(id) is some(batch) and batch.stage is :withering {
      any found in result { found.0 == id and identical(found.1, batch) }
    }
  }

  @batches.all_by(it => it.trough).to_list().sorted_by(((id, _)) => id)
}

pub fn State.withering_batch(self, id: Str) -> Batch {
  batch = error.found(@batches.get(id))
  if batch.stage is not :withering {
    fail error.conflict("That batch has left its trough.", code: "batch_unloaded")
  }

  batch
}

// The id of the batch's earliest charge that hasn't been withdrawn, if it's partly rolled. Ids sort
// in the order that they were made, even if the clock has been set back.
pub fn State.first_charge(self, id: Str) -> Text? {
  claim if result is some(first) { @leaf_changes.row((id, first))?.roller is not none }
  claim every change_id: Text {
    if @leaf_changes.row((id, change_id))?.roller is not none {
      result is some(first) and first <= change_id
    }
  }

  for row in @leaf_changes.all_with_key(it => it.charges, id) { return row.key().1 }
  none
}

fn estimate_or_refuse(batch: Batch, changes: [LeafChange], readings: [Reading]) -> Estimate {
  Batch { loaded_weight, loaded_moisture, loaded_at, recipe, .. } = batch
  estimate_from(loaded_weight, loaded_moisture, loaded_at, recipe, changes, readings)
    else fail error.conflict(
      "A leaf change would empty or overload the trough. Check its weight, or give an earlier start.",
      code: "impossible_change",
    )
}

// Call this after any change to a batch's history or recipe, or `State.rules` won't be proved.
pub fn State.reestimate(edit self, id: Str) {
  var batch = @withering_batch(id)
  batch.estimate = estimate_or_refuse(batch, history(@leaf_changes, id), history(@readings, id))
  @batches.put(id, batch)
}

pub fn State.record_reading(edit self, id: Str, reading_id: Str, reading: Reading) {
  claim if succeeds { @readings.row((id, reading_id)) == reading }
  claim if succeeds { @readings.differs_only_at(old @readings, (id, reading_id)) }
  claim if succeeds { @batches.row(id)?.trough == (old @batches).row(id)?.trough }
  claim if succeeds and (old self).is_up_to_date() { @is_up_to_date() }

  @readings.insert((id, reading_id), reading)
  prove every other: Text {
    if other != id {
      identical(rows_of(@readings.entries(), other), rows_of((old @readings).entries(), other))
    }
  }

  @reestimate(id)
}

// Whether a reading at this time may be out of place in the batch's history. One that has no time
// of its own gets the server's, whose clock may have been set back.
pub fn State.is_mistimed(self, id: Str, at: Moment, has_own_time: Bool) -> Bool {
  at < @withering_batch(id).loaded_at or (not has_own_time and @has_history_after(id, at))
}

// Whether the batch's newest reading, or the finish of one of its leaf changes, is later than this.
fn State.has_history_after(self, id: Str, at: Moment) -> Bool {
  at < (@batches.get(id)?.estimate.latest?.at else at)
    or history(@leaf_changes, id).any(change => at < change.finished_at)
}

pub fn State.record_change(edit self, id: Str, change_id: Str, change: LeafChange) {
  claim if succeeds { @leaf_changes.row((id, change_id)) == change }
  claim if succeeds {
    @leaf_changes.differs_only_at(old @leaf_changes, (id, change_id))
  }

  claim if succeeds {
    not @was_weighed_within(id, change.started_at - 2m, change.finished_at + 2m)
  }

  claim if succeeds and (old self).is_up_to_date() { @is_up_to_date() }

  @leaf_changes.insert((id, change_id), change)
  prove every other: Text {
    if other != id {
      identical(
        rows_of(@leaf_changes.entries(), other),
        rows_of((old @leaf_changes).entries(), other),
      )
    }
  }

  @reestimate(id)
}

pub fn State.withdraw_change(edit self, id: Str, change_id: Str) {
  claim if succeeds { @leaf_changes.row((id, change_id)) is none }
  claim if succeeds and (old self).is_up_to_date() { @is_up_to_date() }

  @leaf_changes.remove((id, change_id))
  prove every other: Text {
    if other != id {
      identical(
        rows_of(@leaf_changes.entries(), other),
        rows_of((old @leaf_changes).entries(), other),
      )
    }
  }

  @reestimate(id)
}

// Takes a batch out of its trough. Its estimate is kept in place of its readings. If it's known
// when workers began to lift it out, that leaves out the readings that could show their work.
pub fn State.unload(
  edit self,
  id: Str,
  stage: Stage,
  now: Moment,
  lifted_from: Moment? = none,
) -> Batch {
  require stage is not :withering
  claim if succeeds and (old self).is_up_to_date() { @is_up_to_date() }

  var batch = Batch { ..@withering_batch(id), stage, unloaded_at: now }
  if lifted_from is some(start) {
    undisturbed = history(@readings, id).filter(reading => reading.at < start - margin)
    batch.estimate = estimate_or_refuse(batch, history(@leaf_changes, id), undisturbed)
  }

  @batches.put(id, batch)
  _ = @readings.remove_range(:under(id))
  prove every other: Text {
    if other != id {
      identical(rows_of(@readings.entries(), other), rows_of((old @readings).entries(), other))
    }
  } by {
    same_rows_same_history(@readings, old @readings, other)
  }

  batch
}

// The heat of all the commands that are in force.
pub fn State.watts_in_use(self, now: Moment) -> Int {
  claim result == @commands.entries().sum(((_, command)) => command.watts_at(now))

  @commands.all().to_list().sum(((_, command)) => command.watts_at(now))
}

pub fn State.watts_held_by_others(self, trough: Str, now: Moment) -> Int {
  @watts_in_use(now) - (@commands.get(trough)?.watts_at(now) else 0)
}

// Gives a trough this command in place of its last.
pub fn State.assign(edit self, trough: Str, command: Command, now: Moment) {
  claim @watts_in_use(now) == (old self).watts_held_by_others(trough, now) + command.watts_at(now)
  claim if (old self).is_up_to_date() { @is_up_to_date() }

  @commands.put(trough, command)
}
