// The rules that every change to the stored data has to pass, grouped by what they protect.
part of state

pub State is saved_state.Stored {
  keeps_members = true

  fn rules(before: State, after: State, edit tx: Tx) {
    // A new table won't compile until it's listed here.
    State {
      heater_capacity: _,
      rollers: _,
      troughs: _,
      batches: _,
      readings: _,
      leaf_changes: _,
      commands: _,
    } = after

    // No estimate is left stale. This is only proved, since checking it too would replay a batch's
    // history twice for each report. It has to stay here, because the groups' proofs are passed on
    // to the routes only if this function has a `proved require` of its own.
    if not tx.skips_proof {
      proved require if before.is_up_to_date() { after.is_up_to_date() }
    }

    heat_rules(before, after, edit tx)
    access_rules(before, after, edit tx)
    record_rules(before, after, edit tx)
    roller_rules(before, after, edit tx)
    quota_rules(before, after, edit tx)
  }
}

// Warm air is safe for the heater and for the leaf.
fn heat_rules(before: State, after: State, edit tx: Tx) {
  State { heater_capacity, batches, commands, .. } = after

  assigns_no_heat = commands.all_changes(before.commands, (_, _, now) => (now?.heat else 0) == 0)
  within_capacity = tx.keeps_rule(
    "warm air is never assigned beyond the heater's capacity",
    assigns_no_heat or after.watts_in_use(tx.now) <= heater_capacity.units,
  )
  proved require within_capacity

  within_limit = tx.keeps_rule(
    "warm air is never assigned beyond a batch's temperature limit",
    commands.all_changes(
      before.commands,
      (trough, _, now) => after.is_within_limit(trough, now else return true, tx.now),
    ),
  )
  proved require within_limit

  spares_unweighed = tx.keeps_rule(
    "warm air is never assigned to a batch whose scale has failed",
    commands.all_changes(
      before.commands,
      (trough, _, now) => after.spares_unweighed_leaf(trough, now else return true, tx.now),
    ),
  )
  proved require spares_unweighed

  rests_partly_rolled = tx.keeps_rule(
    "a partly rolled batch is given 20% fan and no warm air",
    commands.all_changes(
      before.commands,
      (trough, _, now) => after.rests_partly_rolled(trough, now else return true),
    ),
  )
  proved require rests_partly_rolled

  loaded_safely = tx.keeps_rule(
    "a batch is never put under warm air that's beyond its temperature limit",
    batches.all_changes(before.batches, (_, was, now) => {
      batch = now else return true
      command = commands.get(batch.trough) else return true
      was?.trough == batch.trough
        or command.valid_until <= tx.now
        or (command.warmed_to else return true) <= batch.recipe.max_celsius
    }),
  )
  proved require loaded_safely

  booked_truly = tx.keeps_rule(
    "a command's kilowatts are what its warming draws",
    commands.all_changes(
      before.commands,
      (trough, _, now) => after.is_booked_truly(trough, now else return true),
    ),
  )
  proved require booked_truly
}

// Whether this command's warm air, if it has any, is safe for the batch in this trough. That takes
// a recent reading of the air that's to be warmed.
pub fn State.is_within_limit(self, trough: Str, command: Command, now: Moment) -> Bool {
  if command.setting.warming == 0 { return command.heat == 0 }
  @batch_in(trough) is some((_, batch))
    and batch.estimate.latest is some(intake)
    and 0s <= now - intake.at < 10m
    and command.warmed_to is some(stated)
    and stated == intake.air.temperature + command.setting.warming
    and stated <= batch.recipe.max_celsius
}

// More kilowatts than the warming draws would scorch the leaf, and fewer would overdraw the heater.
pub fn State.is_booked_truly(self, trough: Str, command: Command) -> Bool {
  if command.setting.warming == 0 { return command.heat == 0 }
  @troughs.get(trough) is some(row) and command.books_what_it_draws(row.airflow)
}

// Whether this command has no warm air, or is for a batch whose scale hasn't failed. This checks
// `Batch.has_failed_scale`, so it doesn't call that.
pub fn State.spares_unweighed_leaf(self, trough: Str, command: Command, now: Moment) -> Bool {
  if command.heat == 0 { return true }
  (_, batch) = @batch_in(trough) else return false
  not batch.estimate.has_impossible_weight
    or now - (batch.estimate.weighed_at else batch.loaded_at) < 10m
}

// Whether this command is 20% fan with no warm air, or else isn't for a partly rolled batch.
pub fn State.rests_partly_rolled(self, trough: Str, command: Command) -> Bool {
  (id, _) = @batch_in(trough) else return true
  @first_charge(id) is none or (command.setting.fan == 20 and command.heat == 0)
}

// Who may change what.
fn access_rules(before: State, after: State, edit tx: Tx) {
  State { heater_capacity, rollers, troughs, batches, readings, commands, .. } = after

  own_readings = tx.keeps_rule(
    "only a trough's own controller reports for it",
    readings.all_changes(before.readings, ((id, _), _, now) => {
      now is none or (batches.get(id) is some(batch) and access.is_controller(tx, batch.trough))
    }),
  )
  proved require own_readings

  // A controller hears of a command only in the reply to its report. If anyone else replaced or
  // removed one, its heat would count as free while the trough was still drawing it.
  own_commands = tx.keeps_rule(
    "only a trough's own controller takes a command, or gives up its heat",
    commands.all_changes(before.commands, (trough, was, now) => {
      (now is none and (was?.watts_at(tx.now) else 0) == 0) or access.is_controller(tx, trough)
    }),
  )
  proved require own_commands

  same_equipment = heater_capacity == before.heater_capacity
    and troughs.all_changes(before.troughs, (_, was, now) => was == now)
    and rollers.all_changes(before.rollers, (_, was, now) => {
      was is some(earlier)
        and now is some(later)
        and earlier.available_from == later.available_from
        and earlier.capacity == later.capacity
    })

  officers_equipment =
    tx.keeps_rule("only an officer changes the equipment", same_equipment or access.is_officer(tx))
  proved require officers_equipment

  same_recipes =
    batches.all_changes(before.batches, (_, was, now) => was is none or was?.recipe == now?.recipe)
  officers_recipes =
    tx.keeps_rule("only an officer changes a recipe", same_recipes or access.is_officer(tx))
  proved require officers_recipes
}

// A batch keeps its history and its trough while it withers, and is fixed afterward.
fn record_rules(before: State, after: State, edit tx: Tx) {
  State { troughs, batches, readings, leaf_changes, .. } = after

  stays_unloaded = tx.keeps_rule(
    "a batch that has left its trough never changes",
    batches.all_old_rows(before.batches, batch => batch.stage is :withering)
      and leaf_changes.all_changes(
        before.leaf_changes,
        ((id, _), _, _) => not before.is_unloaded(id),
      ),
  )
  proved require stays_unloaded

  keeps_readings = tx.keeps_rule(
    "a batch keeps its readings until it leaves its trough",
    readings.all_changes(
      before.readings,
      ((id, _), _, now) => (now is none) == after.is_unloaded(id),
    ),
  )
  proved require keeps_readings

  has_trough = tx.keeps_rule(
    "a withering batch's trough exists",
    batches.all_changes(before.batches, (_, was, now) => {
      batch = now else return true
      was?.trough == batch.trough or troughs.has(batch.trough)
    })
      and troughs.all_changes(
        before.troughs,
        (name, _, now) => now is not none or after.batch_in(name) is none,
      ),
  )
  proved require has_trough
}

fn State.is_unloaded(self, id: Str) -> Bool {
  @batches.get(id) is some(batch) and batch.stage is not :withering
}

// What a roller may take, and how that's recorded.
fn roller_rules(before: State, after: State, edit tx: Tx) {
  State { rollers, leaf_changes, .. } = after

  one_at_a_time = tx.keeps_rule(
    "a roller takes a batch only when it's free, and isn't removed while it rolls",
    rollers.all_changes(
      before.rollers,
      (_, was, now) => (was else return true).may_become(now, tx.now),
    ),
  )
  proved require one_at_a_time

  fits_roller = tx.keeps_rule(
    "a roller is never given more than its capacity",
    rollers.all_changes(
      before.rollers,
      (_, was, now) => (now else return true).took_what_fits(was),
    ),
  )
  proved require fits_roller

  charges_are_removals = tx.keeps_rule(
    "a charge is recorded as a removal of the weight that its roller has just taken",
    leaf_changes.all_changes(before.leaf_changes, (_, _, now) => {
      change = now else return true
      name = change.roller else return true
      change.movement is :removed(weight)
        and rollers.get(name) is some(roller)
        and roller.last_charge == weight
        and roller.rolling_until is not none
        and roller.rolling_until != before.rollers.get(name)?.rolling_until
    }),
  )
  proved require charges_are_removals
}

fn Roller.may_become(self, next: Roller?, now: Moment) -> Bool {
  is_idle = (@rolling_until else now) <= now
  roller = next else return is_idle
  takes_batch = roller.rolling_until is not none and roller.rolling_until != @rolling_until
  not takes_batch or (is_idle and (roller.available_from else now) <= now)
}

// Whether the charge that it has taken since it `was` otherwise, if any, is within its capacity.
// One that was already rolling may be over a capacity that has been lowered.
fn Roller.took_what_fits(self, was: Roller?) -> Bool {
  limit = @capacity else return true
  is_same_turn = @rolling_until is none or @rolling_until == was?.rolling_until
  (is_same_turn and @last_charge == was?.last_charge)
    or (@last_charge is some(weight) and weight <= limit)
}

// No route checks these first, so they aren't proved, and a caller who breaks one gets 409.
fn quota_rules(before: State, after: State, edit tx: Tx) {
  State { rollers, troughs, readings, leaf_changes, .. } = after

  tx.guard_rule(
    "the equipment is within its quota",
    troughs.size() <= max_troughs and rollers.size() <= max_rollers,
    message: "There are too many troughs or rollers.",
  )

  tx.guard_rule(
    "a batch's readings are within their quota",
    readings.all_changes(
      before.readings,
      ((id, _), _, _) => readings.count_under(id) <= max_readings_per_batch,
    ),
    message: "That batch has too many readings.",
  )

  tx.guard_rule(
    "a batch's leaf changes are within their quota",
    leaf_changes.all_changes(
      before.leaf_changes,
      ((id, _), _, _) => leaf_changes.count_under(id) <= max_changes_per_batch,
    ),
    message: "That batch has too many leaf changes.",
  )
}
