// The route that shows the officer the plan.
import json { Json }
import server/http { Request, SignedIn }
import server/verbs { Verbs }
import ./batch { Batch }
import ./charges { Charge }
import ./dispatch
import ./plan { Entry }
import ./state { database, State }
import ./units { FanSpeed, Heat, Kilowatts, Moisture, Percent }

pub fn add_routes(edit router: http.Router<Text>) { router.read("GET /plan", show_plan) }

type Status = awaiting_reading | hurrying | holding_back | ready | rolling

fn status_of(batch: Batch, entry: Entry?) -> Status {
  planned = entry else return :awaiting_reading
  if planned.candidate.first_charge is not none { return :rolling }
  if batch.estimate.moisture <= batch.recipe.target_moisture_percent { return :ready }
  if planned.pace.setting.fan == 100 { :hurrying } else { :holding_back }
}

// A reason not to trust a batch's forecast.
type Warning =
  | controller_silent
  | impossible_weight
  | scale_failed
  | leaf_change_mismatch
  | leaf_unplanned

fn warnings_for(batch: Batch, entry: Entry?, now: Moment) -> List<Warning> {
  claim result.has(:impossible_weight) == batch.estimate.has_impossible_weight
  claim result.has(:scale_failed) == dispatch.is_unweighable(batch, now)
  claim result.has(:leaf_change_mismatch) == batch.estimate.has_contradicted_removal
  claim result.has(:leaf_unplanned) == (entry is some(planned) and planned.has_leaf_unplanned())

  var warnings = List<Warning>()
  if batch.is_silent(now) { warnings.push(:controller_silent) }
  if batch.estimate.has_impossible_weight { warnings.push(:impossible_weight) }
  if batch.has_failed_scale(now) { warnings.push(:scale_failed) }
  if batch.estimate.has_contradicted_removal { warnings.push(:leaf_change_mismatch) }
  if entry is some(planned) and planned.has_leaf_unplanned() { warnings.push(:leaf_unplanned) }
  warnings
}

data Slot { roller: Text, starts_at: Moment, ends_at: Moment }

fn slot_of(charge: Charge) -> Slot {
  Slot { roller: charge.roller, starts_at: charge.starts_at, ends_at: charge.ends_at }
}

data Line {
  id: Text,
  trough: Text,
  status: Status,
  moisture_percent: Moisture,
  target_moisture_percent: Moisture,
  drying_percent_per_hour: Percent?,
  fan_percent: FanSpeed?,
  warm_air_kw: Heat?,
  ready_at: Moment?,
  rolling: Slot?,
  charges: List<Charge>,
  warnings: List<Warning>,
}

Line is Json { writes_null = true }

fn line(id: Str, batch: Batch, entry: Entry?, now: Moment) -> Line {
  Line {
    id,
    trough: batch.trough,
    status: status_of(batch, entry),
    moisture_percent: batch.estimate.moisture,
    target_moisture_percent: batch.recipe.target_moisture_percent,
    drying_percent_per_hour: batch.estimate.drying_per_hour,
    fan_percent: entry?.pace.setting.fan,
    warm_air_kw: entry?.heat(),
    ready_at: entry?.pace.ready_at,
    rolling: entry?.charges.first().map(charge => slot_of(charge)),
    charges: entry?.charges else [],
    warnings: warnings_for(batch, entry, now),
  }
}

data PlanView is Json { heater_capacity_kw: Heat, warm_air_kw: Kilowatts, batches: List<Line> }

fn show_plan(_: SignedIn<Text>, request: Request) -> PlanView {
  // The time is read second, so that a report that has just come in isn't from the future.
  state = database.state()
  now = Clock.now()
  request.compute(() => plan_view(state, now))
}

spec fn clash(one: Charge, other: Charge) -> Bool {
  one.roller == other.roller and one.starts_at < other.ends_at and other.starts_at < one.ends_at
}

fn plan_view(state: State, now: Moment) -> PlanView {
  // The officer never sees two charges on one roller at once, whether of one batch or of two.
  claim every shown in result.batches {
    every j in 0..shown.charges.size {
      every i in 0..j { not clash(shown.charges[i], shown.charges[j]) }
    }
  }

  claim every j in 0..result.batches.size {
    every i in 0..j {
      every one in result.batches[i].charges {
        every other in result.batches[j].charges { not clash(one, other) }
      }
    }
  }

  // Nor is one on a roller that's too small, rolling or off its shift, or there before its batch is
  // ready, or for anything but its recipe's time.
  claim every shown in result.batches {
    every charge in shown.charges {
      dispatch.is_open(state, charge, now)
        and shown.ready_at is some(ready)
        and ready <= charge.starts_at
        and state.batches.row(shown.id) is some(batch)
        and charge.ends_at == charge.starts_at + batch.recipe.rolling_minutes * 1m
    }
  }

  // A batch's charges add up to its weight to be rolled, unless it has none or is warned of. That
  // takes 100 charges, which come to less.
  claim every shown in result.batches {
    grams = shown.charges.sum(charge => charge.weight_kg.units)
    state.batches.row(shown.id) is some(batch)
      and shown.charges.size <= 100
      and if shown.warnings.has(:leaf_unplanned) {
        shown.charges.size == 100 and grams < dispatch.weight_to_roll(state, shown.id, batch).units
      } else {
        shown.charges.is_empty() or grams == dispatch.weight_to_roll(state, shown.id, batch).units
      }
  }

  // A charge is lighter than another of its batch only if its roller is full, or by a leftover gram
  // that went to an earlier one.
  claim every shown in result.batches {
    every i, light in shown.charges {
      every j, heavy in shown.charges {
        if light.weight_kg < heavy.weight_kg {
          state.rollers.row(light.roller)?.capacity == light.weight_kg
            or (j < i and heavy.weight_kg.units == light.weight_kg.units + 1)
        }
      }
    }
  }

  // A batch that's planned is `rolling` just while it has a standing charge. It's then ready now,
  // with 20% fan and no warm air, and behind only those whose first charges were recorded earlier.
  claim every shown in result.batches {
    (shown.status is :rolling)
        == (shown.fan_percent is not none and state.first_charge(shown.id) is not none)
      and if shown.status is :rolling {
        shown.ready_at == now and shown.fan_percent == 20 and shown.warm_air_kw == Heat(0)
      }
  }

  claim every j in 0..result.batches.size {
    every i in 0..j {
      if result.batches[j].status is :rolling
          and state.first_charge(result.batches[j].id) is some(later) {
        state.first_charge(result.batches[i].id) is some(earlier) and earlier <= later
      }
    }
  }

  // `rolling` is the first charge's roller and times.
  claim every shown in result.batches {
    shown.rolling?.roller == shown.charges.first()?.roller
      and shown.rolling?.starts_at == shown.charges.first()?.starts_at
      and shown.rolling?.ends_at == shown.charges.first()?.ends_at
  }

  claim every shown in result.batches {
    state.batches.row(shown.id)?.estimate.moisture == shown.moisture_percent
  }

  claim result.warm_air_kw <= state.heater_capacity

  // Just the batches whose scales have failed are warned of that, and they're shown no warm air.
  claim every shown in result.batches {
    state.batches.row(shown.id) is some(batch)
      and shown.warnings.has(:scale_failed) == dispatch.is_unweighable(batch, now)
      and if dispatch.is_unweighable(batch, now) { (shown.warm_air_kw else 0) == 0 }
  }

  // A contradicted removal is always warned of, and no other.
  claim every shown in result.batches {
    state.batches.row(shown.id)?.estimate.has_contradicted_removal
      == shown.warnings.has(:leaf_change_mismatch)
  }

  // Nothing that's planned is left out or shown differently.
  claim every i, entry in dispatch.current_plan(state, now) {
    result.batches.get(i) is some(shown)
      and shown.id == entry.candidate.batch
      and shown.charges == entry.charges
      and shown.ready_at == entry.pace.ready_at
      and shown.fan_percent == entry.pace.setting.fan
      and shown.warm_air_kw == entry.heat()
  }

  entries = dispatch.current_plan(state, now)

  // Charges that take turns don't clash. The search is slow and unsteady without this step.
  prove every j in 0..entries.size {
    every i in 0..j {
      every one in entries[i].charges {
        every other in entries[j].charges { not clash(one, other) }
      }
    }
  }

  // The planner's order is that of the stored charges. The search is slow without this step too.
  prove every j in 0..entries.size {
    every i in 0..j {
      if state.first_charge(entries[j].candidate.batch) is some(later) {
        state.first_charge(entries[i].candidate.batch) is some(earlier) and earlier <= later
      }
    }
  }

  var lines = entries.map(entry => {
    id = entry.candidate.batch
    line(id, state.batches.get(id) else panic("a planned batch is stored"), entry, now)
  })

  for (id, batch) in state.withering_batches() {
    if batch.estimate.latest is none { lines.push(line(id, batch, none, now)) }
  }

  PlanView {
    heater_capacity_kw: state.heater_capacity,
    warm_air_kw: entries.sum(entry => entry.heat()),
    batches: lines,
  }
}
