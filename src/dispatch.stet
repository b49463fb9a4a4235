// Makes the plan for the factory as it stands, and turns it into a command for one trough.
import ./air { gentlest, Setting }
import ./batch { Batch, Estimate }
import ./charges { Charge, Opening }
import ./command { Command, lifetime }
import ./pacing { Demand, horizon }
import ./plan { Candidate, Entry }
import ./state { State }
import ./units { Heat, Kilowatts, LeafWeight }

// Whether the charge's roller exists and can take its weight, and by its start has begun its shift
// and finished what it's rolling.
pub spec fn is_open(state: State, charge: Charge, now: Moment) -> Bool {
  state.rollers.row(charge.roller) is some(roller)
    and charge.weight_kg <= (roller.capacity else charge.weight_kg)
    and now <= charge.starts_at
    and (roller.available_from else now) <= charge.starts_at
    and (roller.rolling_until else now) <= charge.starts_at
}

// Whether the batch has an impossible weight, and no usable one from the last ten minutes.
pub spec fn is_unweighable(batch: Batch, now: Moment) -> Bool {
  batch.estimate.has_impossible_weight
    and now - (batch.estimate.weighed_at else batch.loaded_at) >= 10m
}

pub spec fn weight_to_roll(state: State, id: Text, batch: Batch) -> LeafWeight {
  if state.first_charge(id) is not none { return batch.estimate.weight }
  batch.estimate.weight_at_target else batch.estimate.weight
}

// Whether the planner was told the truth about this batch, its recipe and its trough.
pub spec fn is_as_stored(state: State, given: Candidate, now: Moment) -> Bool {
  state.batches.row(given.batch) is some(batch)
    and batch.stage is :withering
    and given.rolling_time == batch.recipe.rolling_minutes * 1m
    and given.first_charge == state.first_charge(given.batch)
    and given.weight == weight_to_roll(state, given.batch, batch)
    and identical(
      given.demand.exposure,
      if given.first_charge is none { batch.estimate.exposure_needed } else { 0.0 },
    )
    and state.troughs.row(batch.trough)?.airflow == given.demand.airflow
    and batch.estimate.latest is some(reading)
    and given.demand.air == reading.air
    and given.demand.limit
      == if 0s <= now - reading.at < 10m and not is_unweighable(batch, now) {
        batch.recipe.max_celsius
      } else {
        reading.air.temperature
      }
}

spec fn can_be_planned(state: State, id: Text) -> Bool {
  state.batches.row(id) is some(batch)
    and batch.stage is :withering
    and batch.estimate.latest is not none
}

pub fn current_plan(state: State, now: Moment) -> List<Entry> {
  // The plan has just the withering batches that have a reading.
  claim every entry in result { is_as_stored(state, entry.candidate, now) }
  claim every id: Text {
    if can_be_planned(state, id) {
      any entry in result { entry.candidate.batch == id }
    }
  }

  // It keeps off a roller that's too small or is rolling, or whose shift hasn't begun.
  claim every entry in result {
    every charge in entry.charges { is_open(state, charge, now) }
  }

  // A batch that has a finishing time goes without a roller only if none is free within a week.
  claim every entry in result {
    if entry.charges.is_empty() and entry.pace.ready_at is not none {
      every name: Text {
        if state.rollers.row(name) is some(roller) { roller.free_at(now) > now + 168h }
      }
    }
  }

  // A batch whose scale has failed gets no warming.
  claim every entry in result {
    if state.batches.row(entry.candidate.batch) is some(batch) and is_unweighable(batch, now) {
      entry.pace.setting.warming == 0
    }
  }

  // A partly rolled one is ready now, and gets the least air.
  claim every entry in result {
    if entry.candidate.first_charge is not none { entry.pace.is_at_rest(now) }
  }

  claim result.sum(entry => entry.heat().units) <= state.heater_capacity.units
  claim plan.is_well_paced(result, openings(state, now), state.heater_capacity, now)

  plan.make(candidates(state, now), openings(state, now), state.heater_capacity, now)
}

fn openings(state: State, now: Moment) -> Map<Text, Opening> {
  claim every name: Text {
    result.get(name)
      == if state.rollers.row(name) is some(roller) and roller.free_at(now) <= now + 168h {
        some(Opening { free_at: roller.free_at(now), capacity: roller.capacity })
      } else {
        none
      }
  }

  var rollers = Map.of(state.rollers.all().to_list(), ((name, roller)) => {
    (name, Opening { free_at: roller.free_at(now), capacity: roller.capacity })
  })

  rollers.retain((_, opening) => opening.free_at <= now + horizon)
  rollers
}

fn candidates(state: State, now: Moment) -> List<Candidate> {
  claim every given in result { is_as_stored(state, given, now) }
  claim every id: Text {
    if can_be_planned(state, id) {
      any given in result { given.batch == id }
    }
  }

  state.withering_batches().filter_map(((id, batch)) => candidate(state, id, batch, now))
}

// A batch can't be planned until its controller has said what the air is like.
fn candidate(state: State, id: Str, batch: Batch, now: Moment) -> Candidate? {
  air = try batch.estimate.latest?.air
  trough = state.troughs.get(batch.trough) else panic("a trough isn't removed while it's loaded")

  // The air at a silent trough may have grown warmer, and leaf that can't be weighed may be past
  // its target. Either way, no warming is known to be safe.
  is_unwatched = batch.is_silent(now) or batch.has_failed_scale(now)
  limit = if is_unwatched { air.temperature } else { batch.recipe.max_celsius }

  // Workers have judged a partly rolled batch fit, so it needs no more drying. An earlier release's
  // estimate has no weight at the target, and the present weight is the most that it could be.
  first_charge = state.first_charge(id)
  Estimate { weight, weight_at_target, exposure_needed, .. } = batch.estimate
  Candidate {
    batch: id,
    demand: Demand {
      exposure: if first_charge is none { exposure_needed } else { 0.0 },
      air,
      limit,
      airflow: trough.airflow,
    },
    weight: if first_charge is none { weight_at_target else weight } else { weight },
    rolling_time: batch.recipe.rolling_time(),
    first_charge,
  }
}

spec fn follows(setting: Setting, entry: Entry, watts_free: Int) -> Bool {
  setting == entry.pace.setting
    or (setting.warming < entry.pace.setting.warming
      and entry.candidate.demand.is_flat_out(setting, watts_free))
}

// Controllers hear of a new plan one at a time. So a trough gets the warm air that's planned for it
// only as far as the others have been told to give it up.
pub fn command_for(state: State, trough: Str, now: Moment) -> Command {
  claim result.heat == 0
    or result.heat.units + state.watts_held_by_others(trough, now) <= state.heater_capacity.units
  claim state.is_within_limit(trough, result, now)
  claim state.spares_unweighed_leaf(trough, result, now)
  claim if state.rests_partly_rolled(trough, result) returns rests { rests }
  claim state.is_booked_truly(trough, result)
  claim result.heat == 0 or result.setting.fan == 100
  claim result.valid_until == now + 10m

  // An empty trough is stopped, and a loaded one never is.
  claim if state.batch_in(trough) is none {
    result.setting.fan == 0
  } else {
    result.setting.fan >= 20
  }

  // A batch gets the setting that's planned for it, or else all the heat that's free.
  claim if state.batch_in(trough) is some((id, _)) and can_be_planned(state, id) {
    watts_free = state.heater_capacity.units - state.watts_held_by_others(trough, now)
    any entry in current_plan(state, now) {
      entry.candidate.batch == id and follows(result.setting, entry, watts_free)
    }
  }

  (id, batch) = state.batch_in(trough) else return Command.unheated(0, now)
  entries = current_plan(state, now)
  entry = entries.first_where(each => each.candidate.batch == id)
    else return Command.unheated(gentlest.fan, now)
  (demand, planned) = (entry.candidate.demand, entry.pace.setting)

  // The plan was made from this batch's row.
  prove state.batches.row(id) is some(row) and identical(row, batch) and batch.trough == trough

  // So it has this trough's airflow.
  prove state.troughs.row(trough)?.airflow == demand.airflow

  // The others can hold more than there is, just after an officer has lowered the capacity.
  free: Heat =
    Kilowatts.units(max(state.heater_capacity.units - state.watts_held_by_others(trough, now), 0))
  strongest = demand.air.strongest(batch.recipe.max_celsius, demand.airflow, free)
  warming = min(planned.warming, strongest.warming)
  if warming == 0 { return Command.unheated(planned.fan, now) }

  setting = Setting { ..strongest, warming }
  Command {
    setting,
    heat: setting.heat(demand.airflow),
    warmed_to: demand.air.temperature + warming,
    valid_until: now + lifetime,
  }
}
