// The air that's blown through a trough: what it costs to warm, and how fast it dries leaf.
import ./units { Airflow, Celsius, FanSpeed, Heat, Humidity, Kilowatts, Temperature, Warming }

// The air at a trough's intake, before any warm air is mixed in.
pub data Air { temperature: Temperature, humidity: Humidity }

// How a controller runs its trough.
pub data Setting { fan: FanSpeed, warming: Warming = 0 }

// Leaf that lies in still air heats up and spoils, so a loaded trough's fan never stops.
pub const gentlest = Setting { fan: 20 }

// Air weighs 1.2 kg a cubic meter and takes 1,005 J for each kg and degree, so one cubic meter a
// minute takes 20.1 W a degree. This is that in microwatts, for 1% of the fan and 0.01 degrees.
const microwatts_per_step = 2_010

// What this setting draws from the heater, rounded up to a watt.
pub fn Setting.heat(self, airflow: Airflow) -> Heat {
  claim (result == 0) == (@fan == 0 or @warming == 0)

  Kilowatts.units((airflow * @fan * @warming.units * microwatts_per_step).ceil_div(1_000_000))
}

// The setting that dries fastest with no more than `heat`, and doesn't warm the air past `limit`.
pub fn Air.strongest(self, limit: Temperature, airflow: Airflow, heat: Heat) -> Setting {
  claim result.fan == 100 and result.heat(airflow) <= heat
  claim result.warming == 0 or @temperature + result.warming <= limit
  claim every more: Warming {
    if more > result.warming {
      @temperature + more > limit or Setting { fan: 100, warming: more }.heat(airflow) > heat
    }
  }

  if @temperature >= limit { return Setting { fan: 100 } }
  affordable = Celsius.units(heat.units * 1_000_000 / (airflow * 100 * microwatts_per_step))
  Setting { fan: 100, warming: min(limit - @temperature, affordable) }
}

// How hard the air draws water from leaf: its vapor pressure deficit in kPa, scaled by the fan's
// speed. Warming adds no vapor, but lets the air hold more.
pub fn Air.drying_power(self, setting: Setting) -> F64 {
  vapor = saturation_kpa(@temperature) * (F64(@humidity.units) / 10_000.0)
  (saturation_kpa(@temperature + setting.warming) - vapor) * F64(setting.fan) / 100.0
}

// Tetens' formula.
fn saturation_kpa(temperature: Celsius) -> F64 {
  degrees = F64(temperature.units) / 100.0
  0.61078 * (17.27 * degrees / (degrees + 237.3)).exp()
}
