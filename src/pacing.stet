// Chooses the setting that gets one batch ready on time, out of a heater that all of them share.
import ./air { Air, gentlest, Setting }
import ./drying { hours }
import ./units { Airflow, Celsius, Heat, Temperature, Warming }

// No finishing time is forecast further ahead than this, since leaf doesn't keep for a week.
pub const horizon = 168h

// Warm air isn't used to finish sooner than this. Otherwise a batch that's seconds behind would
// take the whole heater, and overshoot its target before its next reading.
const shortest_warming = 5m

// The drying that a batch still needs, and what its trough has to do it with.
pub data Demand { exposure: F64, air: Air, limit: Temperature, airflow: Airflow }

pub spec fn Demand.is_safe(self, setting: Setting) -> Bool {
  setting.fan >= 20 and (setting.warming == 0 or @air.temperature + setting.warming <= @limit)
}

// Whether a batch that has `time` left is on time at this setting.
spec fn Demand.finishes_within(self, setting: Setting, time: Duration) -> Bool {
  @exposure <= 0.0 or @exposure / @air.drying_power(setting) <= time.float_seconds() / 3_600.0
}

// Whether the batch would be late with any slower fan, and with 0.01 degrees less warming.
spec fn Demand.needs_all_of(self, setting: Setting, time: Duration) -> Bool {
  every fan in 20..setting.fan { not @finishes_within(Setting { fan }, time) }
    and if setting.warming > 0 {
      setting.fan == 100
        and not @finishes_within(Setting { fan: 100 }, max(time, 5m))
        and not @finishes_within(
          Setting { fan: 100, warming: setting.warming - 0.01 },
          max(time, 5m),
        )
    }
}

// Whether the fan is at full speed, and more warming would pass the limit or take over `watts`.
pub spec fn Demand.is_flat_out(self, setting: Setting, watts: Int) -> Bool {
  setting.fan == 100 and every more: Warming {
    if more > setting.warming {
      @air.temperature + more > @limit
        or Setting { fan: 100, warming: more }.heat(@airflow).units > watts
    }
  }
}

// Whether this is the gentlest setting that's on time, or else all the air that the batch may have.
// At full fan, a batch that's within five minutes of its target counts as on time.
pub spec fn Demand.is_well_paced(self, setting: Setting, time: Duration, watts: Int) -> Bool {
  opaque

  allowed = if setting.fan == 100 { max(time, 5m) } else { time }
  @needs_all_of(setting, time)
    and (@finishes_within(setting, allowed) or @is_flat_out(setting, watts))
}

// This is infinite in air that has no drying power.
fn Demand.hours_at(self, power: F64) -> F64 {
  if @exposure <= 0.0 { 0.0 } else { @exposure / power }
}

fn Demand.strongest(self, heat: Heat) -> Setting { @air.strongest(@limit, @airflow, heat) }

// The gentlest setting that finishes within `time`, or else the strongest that `heat` allows. Warm
// air costs fuel and quality, so it's used only once the fan is at full speed.
fn Demand.setting_for(self, time: Duration, heat: Heat) -> Setting {
  claim @is_safe(result) and result.heat(@airflow) <= heat
  claim @is_well_paced(result, time, heat.units)
  claim if @exposure <= 0.0 { result == gentlest }

  for fan in gentlest.fan..=100 {
    if @is_met(Setting { fan }, time) { return Setting { fan } }
  }

  warming_time = max(time, shortest_warming)
  if @is_met(Setting { fan: 100 }, warming_time) { return Setting { fan: 100 } }

  var too_little: Warming = 0, enough: Warming = @strongest(heat).warming
  while enough.units - too_little.units > 1 {
    invariant not @finishes_within(Setting { fan: 100, warming: too_little }, warming_time)
    invariant enough == 0 or too_little < enough
    invariant @finishes_within(Setting { fan: 100, warming: enough }, warming_time)
      or @is_flat_out(Setting { fan: 100, warming: enough }, heat.units)

    warming = Celsius.units((too_little.units + enough.units) / 2)
    if @is_met(Setting { fan: 100, warming }, warming_time) {
      enough = warming
    } else {
      too_little = warming
    }
  }

  Setting { fan: 100, warming: enough }
}

fn Demand.is_met(self, setting: Setting, time: Duration) -> Bool {
  @exposure <= 0.0 or @hours_at(@air.drying_power(setting)) <= hours(time)
}

// A batch's setting for now, and when it should reach its target, if that's within the horizon.
pub data Pace { setting: Setting, ready_at: Moment? }

pub spec fn Pace.is_at_rest(self, now: Moment) -> Bool {
  @setting.fan == 20 and @setting.warming == 0 and @ready_at == now
}

// Heat that comes free later, when a batch has finished with it.
data Release { at: Moment, heat: Heat }

// The heat that the batches paced so far have left for the rest.
pub type Heater { pub readonly spare: Heat, releases: List<Release> = [] }
  claim every i in 1..@releases.size { @releases[i - 1].at <= @releases[i].at }

pub fn Heater.new(capacity: Heat) -> Heater { Heater { spare: capacity } }

fn Heater.release(edit self, heat: Heat, at: Moment) {
  if heat == 0 { return }
  @releases.insert(@releases.partition_point(release => release.at <= at), Release { at, heat })
}

// How soon a batch could be ready with all the heat that's left, both now and as it's released.
// This is infinite if it would never dry.
pub fn Heater.fewest_hours(self, demand: Demand, now: Moment) -> F64 {
  first = Stretch(now, demand, demand.strongest(@spare))
  last = @forecast(first, deadline: now, (left, _, heat) => left.strongest(heat)).last
  hours(last.from - now) + last.hours_needed()
}

// Paces a batch to be ready at `deadline`, and sets aside the heat that this takes.
pub fn Heater.pace(edit self, demand: Demand, now: Moment, deadline: Moment) -> Pace {
  claim demand.is_safe(result.setting)
  claim demand.is_well_paced(result.setting, deadline - now, (old @spare).units)
  claim @spare == old @spare - result.setting.heat(demand.airflow)
  claim (result.ready_at else now) <= now + 168h
  claim if demand.exposure <= 0.0 { result.is_at_rest(now) }

  first = Stretch(now, demand, demand.setting_for(deadline - now, @spare))
  Forecast { last, held, releases_taken } =
    @forecast(first, deadline, (left, time, heat) => left.setting_for(time, heat))
  ready_at = last.ready_at()

  // What it doesn't use of the heat that it takes over is passed straight on.
  @spare -= first.heat()
  @releases.remove_range(0, releases_taken)
  @release(held - last.heat(), last.from)
  if ready_at is some(at) { @release(last.heat(), at) }

  is_too_late = ready_at is some(at) and at > now + horizon
  Pace { setting: first.setting, ready_at: if is_too_late { none } else { ready_at } }
}

// The stretch in which a batch finishes, the heat that it holds by then, and how many of the
// heater's releases went into that.
data Forecast { last: Stretch, held: Heat, releases_taken: Size }

// A batch that's behind takes over the heat that others release, and `choose` gives its setting for
// the time and the heat that it then has. Without that, a humid night's later batches would seem to
// need days. Spare heat that the first stretch doesn't use isn't counted on later.
fn Heater.forecast(
  self,
  first: Stretch,
  deadline: Moment,
  choose: fn(Demand, Duration, Heat) -> Setting,
) -> Forecast {
  claim if first.demand.exposure <= 0.0 { identical(result.last, first) }

  var last = first, held: Heat = first.heat(), releases_taken: Size = 0
  for release in @releases {
    if not last.wants_heat_at(release.at, deadline) { break }
    held += release.heat
    releases_taken += 1
    left = last.demand_at(release.at)
    last = Stretch(release.at, left, choose(left, deadline - release.at, held))
  }

  Forecast { last, held, releases_taken }
}

// A part of a forecast in which the setting stays the same. `demand` is what's left at its start.
// Its air's drying `power` is kept, since that's costly to work out and a plan needs it often.
data Stretch { from: Moment, demand: Demand, setting: Setting, power: F64 }

fn Stretch.new(from: Moment, demand: Demand, setting: Setting) -> Stretch {
  Stretch { from, demand, setting, power: demand.air.drying_power(setting) }
}

fn Stretch.heat(self) -> Heat { @setting.heat(@demand.airflow) }

fn Stretch.hours_needed(self) -> F64 { @demand.hours_at(@power) }

fn Stretch.ready_at(self) -> Moment? {
  claim if @demand.exposure <= 0.0 { result == @from }

  seconds = try (@hours_needed() * 3_600.0).floor().to_int(0, horizon.seconds())
  @from + Duration.from_seconds(seconds)
}

fn Stretch.wants_heat_at(self, at: Moment, deadline: Moment) -> Bool {
  is_below_limit = @demand.air.temperature + @setting.warming < @demand.limit
  is_below_limit and @demand.exposure > 0.0 and @hours_needed() > hours(max(at, deadline) - @from)
}

fn Stretch.demand_at(self, at: Moment) -> Demand {
  Demand { ..@demand, exposure: @demand.exposure - @power * hours(at - @from) }
}
