// Chooses the setting that gets one batch ready on time, out of a heater that all of them share.
import ./air { Air, gentlest, Setting }
import ./drying { hours }
import ./units { Airflow, Celsius, Heat, Temperature, Warming }

// No finishing time is forecast further ahead than this, since leaf doesn't keep for a week.
pub const horizon = 168h

// Warm air isn't used to finish sooner than this. Otherwise a batch that's seconds behind would
// take the whole heater, and overshoot its target before its next reading.
const shortest_warming = 5m

// The drying that a batch still needs, and what its trough has to do it with.
pub data Demand { exposure: F64, air: Air, limit: Temperature, airflow: Airflow }

pub spec fn Demand.is_safe(self, setting: Setting) -> Bool {
  setting.fan >= 20 and (setting.warming == 0 or @air.temperature + setting.warming <= @limit)
}

// Whether a batch that has `time` left is on time at this setting.
spec fn Demand.finishes_within(self, setting: Setting, time: Duration) -> Bool {
  @exposure <= 0.0 or @exposure / @air.drying_power(setting) <= time.float_seconds() / 3_600.0
}

// Whether the batch would be late with any slower fan, and with 0.01 degrees less warming.
spec fn Demand.needs_all_of(self, setting: Setting, time: Duration) -> Bool {
  every fan in 20..setting.fan { not @finishes_within(Setting { fan }, time) }
    and if setting.warming > 0 {
      setting.fan == 100
        and not @finishes_within(Setting { fan: 100 }, max(time, 5m))
        and not @finishes_within(
          Setting { fan: 100, warming: setting.warming - 0.01 },
          max(time, 5m),
        )
    }
}

// Whether the fan is at full speed, and more warming would pass the limit or take over `watts`.
pub spec fn Demand.is_flat_out(self, setting: Setting, watts: Int) -> Bool {
  setting.fan == 100 and every more: Warming {
    if more > setting.warming {
      @air.temperature + more > @limit
        or Setting { fan: 100, warming: more }.heat(@airflow).units > watts
    }
  }
}

// Whether this is the gentlest setting that's on time, or else all the air that the batch may have.
// At full fan, a batch that's within five minutes of its target counts as on time.
pub spec fn Demand.is_well_paced(self, setting: Setting, time: Duration, watts: Int) -> Bool {
  opaque

  allowed = if setting.fan == 100 { max(time, 5m) } else { time }
  @needs_all_of(setting, time)
    and (@finishes_within(setting, allowed) or @is_flat_out(setting, watts))
}

// This is infinite if the setting dries nothing.
pub fn Demand.hours_at(self, setting: Setting) -> F64 {
  if @exposure <= 0.0 { 0.0 } else { @exposure / @air.drying_power(setting) }
}

// The gentlest setting that finishes within `time`, or else the strongest that `heat` allows. Warm
// air costs fuel and quality, so it's used only once the fan is at full speed.
fn Demand.setting_for(self, time: Duration, heat: Heat) -> Setting {
  claim @is_safe(result) and result.heat(@airflow) <= heat
  claim @is_well_paced(result, time, heat.units)
  claim if @exposure <= 0.0 { result == gentlest }

  for fan in gentlest.fan..=100 {
    if @is_met(Setting { fan }, time) { return Setting { fan } }
  }

  warming_time = max(time, shortest_warming)
  if @is_met(Setting { fan: 100 }, warming_time) { return Setting { fan: 100 } }

  var too_little: Warming = 0, enough: Warming = @air.strongest(@limit, @airflow, heat).warming
  while enough.units - too_little.units > 1 {
    invariant not @finishes_within(Setting { fan: 100, warming: too_little }, warming_time)
    invariant enough == 0 or too_little < enough
    invariant @finishes_within(Setting { fan: 100, warming: enough }, warming_time)
      or @is_flat_out(Setting { fan: 100, warming: enough }, heat.units)

    warming = Celsius.units((too_little.units + enough.units) / 2)
    if @is_met(Setting { fan: 100, warming }, warming_time) {
      enough = warming
    } else {
      too_little = warming
    }
  }

  Setting { fan: 100, warming: enough }
}

fn Demand.is_met(self, setting: Setting, time: Duration) -> Bool {
  @exposure <= 0.0 or @hours_at(setting) <= hours(time)
}

// A batch's setting for now, and when it should reach its target, if that's within the horizon.
pub data Pace { setting: Setting, ready_at: Moment? }

pub spec fn Pace.is_at_rest(self, now: Moment) -> Bool {
  @setting.fan == 20 and @setting.warming == 0 and @ready_at == now
}

// Heat that comes free later, when a batch has finished with it.
data Release { at: Moment, heat: Heat }

// The heat that the batches paced so far have left for the rest. The earliest release is first.
pub type Heater { pub readonly spare: Heat, releases: List<Release> = [] }

pub fn Heater.new(capacity: Heat) -> Heater { Heater { spare: capacity } }

// How soon a batch could be ready with all the heat that's left, both now and as it's released.
// This is infinite if it would never dry.
pub fn Heater.fewest_hours(self, demand: Demand, now: Moment) -> F64 {
  Demand { exposure, air, limit, airflow } = demand
  if exposure <= 0.0 { return 0.0 }

  // As in `forecast`, spare heat that's too little to use now isn't counted on later.
  var setting = air.strongest(limit, airflow, @spare)
  var held: Heat = setting.heat(airflow), needed = exposure, from = now
  for release in @releases {
    if air.temperature + setting.warming >= limit { break }
    done = air.drying_power(setting) * hours(release.at - from)
    if done >= needed { break }
    needed -= done
    held += release.heat
    from = release.at
    setting = air.strongest(limit, airflow, held)
  }

  hours(from - now) + needed / air.drying_power(setting)
}

// Paces a batch to be ready at `deadline`, and sets aside the heat that this takes.
pub fn Heater.pace(edit self, demand: Demand, now: Moment, deadline: Moment) -> Pace {
  claim demand.is_safe(result.setting)
  claim demand.is_well_paced(result.setting, deadline - now, (old @spare).units)
  claim @spare == old @spare - result.setting.heat(demand.airflow)
  claim (result.ready_at else now) <= now + 168h
  claim if demand.exposure <= 0.0 { result.is_at_rest(now) }

  setting = demand.setting_for(deadline - now, @spare)
  @spare -= setting.heat(demand.airflow)
  first = Stretch { from: now, demand, setting }
  ready_at = forecast(first, deadline, edit @releases)
  @releases.sort_by(release => release.at)
  is_too_late = ready_at is some(at) and at > now + horizon
  Pace { setting, ready_at: if is_too_late { none } else { ready_at } }
}

// A part of a forecast in which the setting stays the same. `demand` is what's left at its start.
data Stretch { from: Moment, demand: Demand, setting: Setting }

fn Stretch.ready_at(self) -> Moment? {
  claim if @demand.exposure <= 0.0 { result == @from }

  seconds = try (@demand.hours_at(@setting) * 3_600.0).floor().to_int(0, horizon.seconds())
  @from + Duration.from_seconds(seconds)
}

fn Stretch.wants_heat_at(self, at: Moment, deadline: Moment) -> Bool {
  is_below_limit = @demand.air.temperature + @setting.warming < @demand.limit
  is_below_limit and not @demand.is_met(@setting, max(at, deadline) - @from)
}

// The stretch that follows if the batch may have `heat` from `at` on.
fn Stretch.repaced(self, at: Moment, deadline: Moment, heat: Heat) -> Stretch {
  done = @demand.air.drying_power(@setting) * hours(at - @from)
  demand = Demand { ..@demand, exposure: @demand.exposure - done }
  Stretch { from: at, demand, setting: demand.setting_for(deadline - at, heat) }
}

// When a batch should be ready. One that's behind takes over the heat that others release, and
// releases it in turn. Without that, a humid night's later batches would seem to need days.
fn forecast(first: Stretch, deadline: Moment, edit releases: List<Release>) -> Moment? {
  claim if first.demand.exposure <= 0.0 { result == first.from }

  var stretch = first, held: Heat = first.setting.heat(first.demand.airflow)
  while releases.find_min_by(release => release.at) is some(next)
      and stretch.wants_heat_at(releases[next].at, deadline) {
    invariant if first.demand.exposure <= 0.0 { identical(stretch, first) }

    release = releases.swap_remove(next)
    held += release.heat
    stretch = stretch.repaced(release.at, deadline, held)
  }

  used = stretch.setting.heat(stretch.demand.airflow)
  if used < held {
    releases.push(Release { at: stretch.from, heat: held - used })
  }

  ready_at = try stretch.ready_at()
  if used > 0 { releases.push(Release { at: ready_at, heat: used }) }
  ready_at
}
