// The stored data, and the rules that every change to it has to pass.
part history

import error
import server/saved_state { Tx }
import server/store
import ./access
import ./batch { Batch, Estimate, estimate_from, margin, Stage }
import ./command { Command }
import ./leaf_change { LeafChange }
import ./reading { Reading }
import ./units { Airflow, Heat, LeafWeight, Temperature }

const max_troughs = 200
const max_rollers = 100

// A reading every five seconds for longer than a day.
const max_readings_per_batch = 20_000
const max_changes_per_batch = 1_000

// `airflow` is what its fan moves at full speed.
pub data Trough { airflow: Airflow }

// `available_from` is when its shift begins or its repair ends. One with no `capacity` takes any
// weight. `last_charge` is the weight that it took most recently.
pub data Roller {
  available_from: Moment? = none,
  rolling_until: Moment? = none,
  capacity: LeafWeight? = none,
  last_charge: LeafWeight? = none,
}

pub fn Roller.free_at(self, now: Moment) -> Moment {
  claim result == now or @available_from == result or @rolling_until == result

  max(now, max(@available_from else now, @rolling_until else now))
}

fn Roller.may_become(self, next: Roller?, now: Moment) -> Bool {
  is_idle = (@rolling_until else now) <= now
  roller = next else return is_idle
  takes_batch = roller.rolling_until is not none and roller.rolling_until != @rolling_until
  not takes_batch or (is_idle and (roller.available_from else now) <= now)
}

// Whether the charge that it has taken since it `was` otherwise, if any, is within its capacity.
// One that was already rolling may be over a capacity that has been lowered.
fn Roller.took_what_fits(self, was: Roller?) -> Bool {
  limit = @capacity else return true
  is_same_turn = @rolling_until is none or @rolling_until == was?.rolling_until
  (is_same_turn and @last_charge == was?.last_charge)
    or (@last_charge is some(weight) and weight <= limit)
}

// Only a withering batch is found by its trough, and no two can share one.
pub data BatchIndexes { trough: store.Index<Text> }

pub BatchIndexes is store.Indexes<Text, Batch> {
  fn add_keys(edit self, _id: Text, batch: Batch) {
    if batch.stage is :withering { @trough.add_unique(batch.trough) }
  }
}

// A batch's charges are found by its id, so that a plan doesn't have to read its other changes.
pub data ChangeIndexes { charges: store.Index<Text> }

pub ChangeIndexes is store.Indexes<(Text, Text), LeafChange> {
  fn add_keys(edit self, key: (Text, Text), change: LeafChange) {
    if change.roller is not none { @charges.add(key.0) }
  }
}

pub type State {
  pub heater_capacity: Heat = 0,
  pub rollers: store.Table<Text, Roller> = store.Table(),  // by name
  pub troughs: store.Table<Text, Trough> = store.Table(),  // by name
  pub batches: store.Table<Text, Batch, store.InMemory, BatchIndexes> = store.Table(),
  pub readings: store.Table<(Text, Text), Reading> = store.Table(),  // by batch and id
  pub leaf_changes: store.Table<(Text, Text), LeafChange, store.InMemory, ChangeIndexes> =
    store.Table(),  // by batch and id
  pub commands: store.Table<Text, Command> = store.Table(),  // each trough's latest
}

pub State is store.Tables

pub const database = saved_state.Database<State>.new()

// The batch that's withering in this trough, and its id.
pub fn State.batch_in(self, trough: Str) -> (Text, Batch)? {
  claim if result is some((id, batch)) {
    identical(@batches.row(id), some(batch))
      and batch.trough == trough
      and batch.stage is :withering
  }

  @batches.find(it => it.trough, trough)
}

pub fn State.require_empty_trough(self, trough: Str) {
  if not @troughs.has(trough) { fail error.not_found("There's no such trough.") }
  if @batch_in(trough) is not none {
    fail error.conflict("That trough holds a batch.", code: "trough_in_use")
  }
}

// An emptied trough keeps the last batch's warm air until its controller next reports.
pub fn State.require_cool_trough(self, trough: Str, limit: Temperature, now: Moment) {
  command = @commands.get(trough) else return
  if command.watts_at(now) > 0 and command.warmed_to is some(stated) and stated > limit {
    fail error.conflict(
      "That trough's warm air is too hot for this batch. Try again once it has stopped.",
      code: "trough_too_warm",
    )
  }
}

// The withering batches and their ids, in the order that they were loaded.
pub fn State.withering_batches(self) -> List<(Text, Batch)> {
  claim every id: Text {
    if @batches.row(id) is some(batch) and batch.stage is :withering {
      any found in result { found.0 == id and identical(found.1, batch) }
    }
  }

  @batches.all_by(it => it.trough).to_list().sorted_by(((id, _)) => id)
}

pub fn State.withering_batch(self, id: Str) -> Batch {
  batch = error.found(@batches.get(id))
  if batch.stage is not :withering {
    fail error.conflict("That batch has left its trough.", code: "batch_unloaded")
  }

  batch
}

// The id of the batch's earliest charge that hasn't been withdrawn, if it's partly rolled. Ids sort
// in the order that they were made, even if the clock has been set back.
pub fn State.first_charge(self, id: Str) -> Text? {
  claim if result is some(first) { @leaf_changes.row((id, first))?.roller is not none }
  claim every change_id: Text {
    if @leaf_changes.row((id, change_id))?.roller is not none {
      result is some(first) and first <= change_id
    }
  }

  for row in @leaf_changes.all_with_key(it => it.charges, id) { return row.key().1 }
  none
}

fn State.is_unloaded(self, id: Str) -> Bool {
  @batches.get(id) is some(batch) and batch.stage is not :withering
}

fn estimate_or_refuse(batch: Batch, changes: [LeafChange], readings: [Reading]) -> Estimate {
  Batch { loaded_weight, loaded_moisture, loaded_at, recipe, .. } = batch
  estimate_from(loaded_weight, loaded_moisture, loaded_at, recipe, changes, readings)
    else fail error.conflict(
      "A leaf change would empty or overload the trough. Check its weight, or give an earlier start.",
      code: "impossible_change",
    )
}

// Call this after any change to a batch's history or recipe, or `State.rules` won't be proved.
pub fn State.reestimate(edit self, id: Str) {
  var batch = @withering_batch(id)
  batch.estimate = estimate_or_refuse(batch, history(@leaf_changes, id), history(@readings, id))
  @batches.put(id, batch)
}

pub fn State.record_reading(edit self, id: Str, reading_id: Str, reading: Reading) {
  claim if succeeds { @readings.row((id, reading_id)) == reading }
  claim if succeeds { @readings.differs_only_at(old @readings, (id, reading_id)) }
  claim if succeeds { @batches.row(id)?.trough == (old @batches).row(id)?.trough }
  claim if succeeds and (old self).is_up_to_date() { @is_up_to_date() }

  @readings.insert((id, reading_id), reading)
  prove every other: Text {
    if other != id {
      identical(rows_of(@readings.entries(), other), rows_of((old @readings).entries(), other))
    }
  }

  @reestimate(id)
}

// Whether a reading at this time may be out of place in the batch's history. One that has no time
// of its own gets the server's, whose clock may have been set back.
pub fn State.is_mistimed(self, id: Str, at: Moment, has_own_time: Bool) -> Bool {
  at < @withering_batch(id).loaded_at or (not has_own_time and @has_history_after(id, at))
}

// Whether the batch's newest reading, or the finish of one of its leaf changes, is later than this.
fn State.has_history_after(self, id: Str, at: Moment) -> Bool {
  at < (@batches.get(id)?.estimate.latest?.at else at)
    or history(@leaf_changes, id).any(change => at < change.finished_at)
}

pub fn State.record_change(edit self, id: Str, change_id: Str, change: LeafChange) {
  claim if succeeds { @leaf_changes.row((id, change_id)) == change }
  claim if succeeds {
    @leaf_changes.differs_only_at(old @leaf_changes, (id, change_id))
  }

  claim if succeeds {
    not @was_weighed_within(id, change.started_at - 2m, change.finished_at + 2m)
  }

  claim if succeeds and (old self).is_up_to_date() { @is_up_to_date() }

  @leaf_changes.insert((id, change_id), change)
  prove every other: Text {
    if other != id {
      identical(
        rows_of(@leaf_changes.entries(), other),
        rows_of((old @leaf_changes).entries(), other),
      )
    }
  }

  @reestimate(id)
}

pub fn State.withdraw_change(edit self, id: Str, change_id: Str) {
  claim if succeeds { @leaf_changes.row((id, change_id)) is none }
  claim if succeeds and (old self).is_up_to_date() { @is_up_to_date() }

  @leaf_changes.remove((id, change_id))
  prove every other: Text {
    if other != id {
      identical(
        rows_of(@leaf_changes.entries(), other),
        rows_of((old @leaf_changes).entries(), other),
      )
    }
  }

  @reestimate(id)
}

// Takes a batch out of its trough. Its estimate is kept in place of its readings. If it's known
// when workers began to lift it out, that leaves out the readings that could show their work.
pub fn State.unload(
  edit self,
  id: Str,
  stage: Stage,
  now: Moment,
  lifted_from: Moment? = none,
) -> Batch {
  require stage is not :withering
  claim if succeeds and (old self).is_up_to_date() { @is_up_to_date() }

  var batch = Batch { ..@withering_batch(id), stage, unloaded_at: now }
  if lifted_from is some(start) {
    undisturbed = history(@readings, id).filter(reading => reading.at < start - margin)
    batch.estimate = estimate_or_refuse(batch, history(@leaf_changes, id), undisturbed)
  }

  @batches.put(id, batch)
  _ = @readings.remove_range(:under(id))
  prove every other: Text {
    if other != id {
      identical(rows_of(@readings.entries(), other), rows_of((old @readings).entries(), other))
    }
  } by {
    same_rows_same_history(@readings, old @readings, other)
  }

  batch
}

// The heat of all the commands that are in force.
pub fn State.watts_in_use(self, now: Moment) -> Int {
  claim result == @commands.entries().sum(((_, command)) => command.watts_at(now))

  @commands.all().to_list().sum(((_, command)) => command.watts_at(now))
}

pub fn State.watts_held_by_others(self, trough: Str, now: Moment) -> Int {
  @watts_in_use(now) - (@commands.get(trough)?.watts_at(now) else 0)
}

// Gives a trough this command in place of its last.
pub fn State.assign(edit self, trough: Str, command: Command, now: Moment) {
  claim @watts_in_use(now) == (old self).watts_held_by_others(trough, now) + command.watts_at(now)
  claim if (old self).is_up_to_date() { @is_up_to_date() }

  @commands.put(trough, command)
}

// Whether this command's warm air, if it has any, is safe for the batch in this trough. That takes
// a recent reading of the air that's to be warmed.
pub fn State.is_within_limit(self, trough: Str, command: Command, now: Moment) -> Bool {
  if command.setting.warming == 0 { return command.heat == 0 }
  @batch_in(trough) is some((_, batch))
    and batch.estimate.latest is some(intake)
    and 0s <= now - intake.at < 10m
    and command.warmed_to is some(stated)
    and stated == intake.air.temperature + command.setting.warming
    and stated <= batch.recipe.max_celsius
}

// More kilowatts than the warming draws would scorch the leaf, and fewer would overdraw the heater.
pub fn State.is_booked_truly(self, trough: Str, command: Command) -> Bool {
  if command.setting.warming == 0 { return command.heat == 0 }
  @troughs.get(trough) is some(row) and command.books_what_it_draws(row.airflow)
}

// Whether this command has no warm air, or is for a batch whose scale hasn't failed. This checks
// `Batch.has_failed_scale`, so it doesn't call that.
pub fn State.spares_unweighed_leaf(self, trough: Str, command: Command, now: Moment) -> Bool {
  if command.heat == 0 { return true }
  (_, batch) = @batch_in(trough) else return false
  not batch.estimate.has_impossible_weight
    or now - (batch.estimate.weighed_at else batch.loaded_at) < 10m
}

// Whether this command is 20% fan with no warm air, or else isn't for a partly rolled batch.
pub fn State.rests_partly_rolled(self, trough: Str, command: Command) -> Bool {
  (id, _) = @batch_in(trough) else return true
  @first_charge(id) is none or (command.setting.fan == 20 and command.heat == 0)
}

pub State is saved_state.Stored {
  keeps_members = true

  fn rules(before: State, after: State, edit tx: Tx) {
    // A new table won't compile until it's listed here.
    State { heater_capacity, rollers, troughs, batches, readings, leaf_changes, commands } = after

    // No estimate is left stale. This is only proved, since checking it too would replay a batch's
    // history twice for each report.
    if not tx.skips_proof {
      proved require if before.is_up_to_date() { after.is_up_to_date() }
    }

    assigns_no_heat = commands.all_changes(before.commands, (_, _, now) => (now?.heat else 0) == 0)
    within_capacity = tx.keeps_rule(
      "warm air is never assigned beyond the heater's capacity",
      assigns_no_heat or after.watts_in_use(tx.now) <= heater_capacity.units,
    )
    proved require within_capacity

    within_limit = tx.keeps_rule(
      "warm air is never assigned beyond a batch's temperature limit",
      commands.all_changes(
        before.commands,
        (trough, _, now) => after.is_within_limit(trough, now else return true, tx.now),
      ),
    )
    proved require within_limit

    spares_unweighed = tx.keeps_rule(
      "warm air is never assigned to a batch whose scale has failed",
      commands.all_changes(
        before.commands,
        (trough, _, now) => after.spares_unweighed_leaf(trough, now else return true, tx.now),
      ),
    )
    proved require spares_unweighed

    rests_partly_rolled = tx.keeps_rule(
      "a partly rolled batch is given 20% fan and no warm air",
      commands.all_changes(
        before.commands,
        (trough, _, now) => after.rests_partly_rolled(trough, now else return true),
      ),
    )
    proved require rests_partly_rolled

    loaded_safely = tx.keeps_rule(
      "a batch is never put under warm air that's beyond its temperature limit",
      batches.all_changes(before.batches, (_, was, now) => {
        batch = now else return true
        command = commands.get(batch.trough) else return true
        was?.trough == batch.trough
          or command.valid_until <= tx.now
          or (command.warmed_to else return true) <= batch.recipe.max_celsius
      }),
    )
    proved require loaded_safely

    booked_truly = tx.keeps_rule(
      "a command's kilowatts are what its warming draws",
      commands.all_changes(
        before.commands,
        (trough, _, now) => after.is_booked_truly(trough, now else return true),
      ),
    )
    proved require booked_truly

    own_readings = tx.keeps_rule(
      "only a trough's own controller reports for it",
      readings.all_changes(before.readings, ((id, _), _, now) => {
        now is none or (batches.get(id) is some(batch) and access.is_controller(tx, batch.trough))
      }),
    )
    proved require own_readings

    // A controller hears of a command only in the reply to its report. If anyone else replaced or
    // removed one, its heat would count as free while the trough was still drawing it.
    own_commands = tx.keeps_rule(
      "only a trough's own controller takes a command, or gives up its heat",
      commands.all_changes(before.commands, (trough, was, now) => {
        (now is none and (was?.watts_at(tx.now) else 0) == 0) or access.is_controller(tx, trough)
      }),
    )
    proved require own_commands

    stays_unloaded = tx.keeps_rule(
      "a batch that has left its trough never changes",
      batches.all_old_rows(before.batches, batch => batch.stage is :withering)
        and leaf_changes.all_changes(
          before.leaf_changes,
          ((id, _), _, _) => not before.is_unloaded(id),
        ),
    )
    proved require stays_unloaded

    keeps_readings = tx.keeps_rule(
      "a batch keeps its readings until it leaves its trough",
      readings.all_changes(
        before.readings,
        ((id, _), _, now) => (now is none) == after.is_unloaded(id),
      ),
    )
    proved require keeps_readings

    has_trough = tx.keeps_rule(
      "a withering batch's trough exists",
      batches.all_changes(before.batches, (_, was, now) => {
        batch = now else return true
        was?.trough == batch.trough or troughs.has(batch.trough)
      })
        and troughs.all_changes(
          before.troughs,
          (name, _, now) => now is not none or after.batch_in(name) is none,
        ),
    )
    proved require has_trough

    one_at_a_time = tx.keeps_rule(
      "a roller takes a batch only when it's free, and isn't removed while it rolls",
      rollers.all_changes(
        before.rollers,
        (_, was, now) => (was else return true).may_become(now, tx.now),
      ),
    )
    proved require one_at_a_time

    fits_roller = tx.keeps_rule(
      "a roller is never given more than its capacity",
      rollers.all_changes(
        before.rollers,
        (_, was, now) => (now else return true).took_what_fits(was),
      ),
    )
    proved require fits_roller

    charges_are_removals = tx.keeps_rule(
      "a charge is recorded as a removal of the weight that its roller has just taken",
      leaf_changes.all_changes(before.leaf_changes, (_, _, now) => {
        change = now else return true
        name = change.roller else return true
        change.movement is :removed(weight)
          and rollers.get(name) is some(roller)
          and roller.last_charge == weight
          and roller.rolling_until is not none
          and roller.rolling_until != before.rollers.get(name)?.rolling_until
      }),
    )
    proved require charges_are_removals

    same_equipment = heater_capacity == before.heater_capacity
      and troughs.all_changes(before.troughs, (_, was, now) => was == now)
      and rollers.all_changes(before.rollers, (_, was, now) => {
        was is some(earlier)
          and now is some(later)
          and earlier.available_from == later.available_from
          and earlier.capacity == later.capacity
      })

    officers_equipment = tx.keeps_rule(
      "only an officer changes the equipment",
      same_equipment or access.is_officer(tx),
    )
    proved require officers_equipment

    same_recipes = batches.all_changes(
      before.batches,
      (_, was, now) => was is none or was?.recipe == now?.recipe,
    )
    officers_recipes =
      tx.keeps_rule("only an officer changes a recipe", same_recipes or access.is_officer(tx))
    proved require officers_recipes

    tx.guard_rule(
      "the equipment is within its quota",
      troughs.size() <= max_troughs and rollers.size() <= max_rollers,
      message: "There are too many troughs or rollers.",
    )

    tx.guard_rule(
      "a batch's readings are within their quota",
      readings.all_changes(
        before.readings,
        ((id, _), _, _) => readings.count_under(id) <= max_readings_per_batch,
      ),
      message: "That batch has too many readings.",
    )

    tx.guard_rule(
      "a batch's leaf changes are within their quota",
      leaf_changes.all_changes(
        before.leaf_changes,
        ((id, _), _, _) => leaf_changes.count_under(id) <= max_changes_per_batch,
      ),
      message: "That batch has too many leaf changes.",
    )
  }
}
