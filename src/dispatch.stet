// Makes the plan for the factory as it stands, and turns it into a command for one trough.
import ./air { gentlest, Setting }
import ./batch { Batch }
import ./command { Command, lifetime }
import ./pacing { Demand, horizon }
import ./plan { Candidate, Entry }
import ./state { State }
import ./units { Heat, Kilowatts }

pub fn current_plan(state: State, now: Moment) -> List<Entry> {
  candidates =
    state.withering_batches().filter_map(((id, batch)) => candidate(state, id, batch, now))
  var rollers =
    Map.of(state.rollers.all().to_list(), ((name, roller)) => (name, roller.free_at(now)))
  rollers.retain((_, free_at) => free_at <= now + horizon)
  plan.make(candidates, rollers, state.heater_capacity, now)
}

// A batch can't be planned until its controller has said what the air is like.
fn candidate(state: State, id: Str, batch: Batch, now: Moment) -> Candidate? {
  air = try batch.estimate.latest?.air
  trough = state.troughs.get(batch.trough) else panic("a trough isn't removed while it's loaded")

  // The air at a silent trough may have grown warmer, so no warming is known to be safe.
  limit = if batch.is_silent(now) { air.temperature } else { batch.recipe.max_celsius }
  Candidate {
    batch: id,
    demand: Demand {
      exposure: batch.estimate.exposure_needed,
      air,
      limit,
      airflow: trough.airflow,
    },
    rolling_time: batch.recipe.rolling_time(),
  }
}

// Controllers hear of a new plan one at a time. So a trough gets the warm air that's planned for it
// only as far as the others have been told to give it up.
pub fn command_for(state: State, trough: Str, now: Moment) -> Command {
  claim result.heat == 0
    or result.heat.units + state.watts_held_by_others(trough, now) <= state.heater_capacity.units
  claim state.is_within_limit(trough, result)

  (id, batch) = state.batch_in(trough) else return Command.unheated(0, now)
  entries = current_plan(state, now)
  entry = entries.first_where(each => each.candidate.batch == id)
    else return Command.unheated(gentlest.fan, now)
  (demand, planned) = (entry.candidate.demand, entry.pace.setting)

  // The others can hold more than there is, just after an officer has lowered the capacity.
  free: Heat =
    Kilowatts.units(max(state.heater_capacity.units - state.watts_held_by_others(trough, now), 0))
  strongest = demand.air.strongest(batch.recipe.max_celsius, demand.airflow, free)
  warming = min(planned.warming, strongest.warming)
  if warming == 0 { return Command.unheated(planned.fan, now) }

  setting = Setting { ..strongest, warming }
  Command {
    setting,
    heat: setting.heat(demand.airflow),
    warmed_to: demand.air.temperature + warming,
    valid_until: now + lifetime,
  }
}
