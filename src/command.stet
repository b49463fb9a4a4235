// What a controller has been told to do.
import ./air { Setting }
import ./units { Airflow, Celsius, FanSpeed, Heat }

// A controller shuts off its warm air once its command is this old. Until then the heat is counted
// as in use, even if the controller has gone silent or the plan has changed.
pub const lifetime = 10m

// `warmed_to` is the temperature of the air once `heat` has warmed it.
pub data Command { setting: Setting, heat: Heat, warmed_to: Celsius?, valid_until: Moment }
  where (heat == 0) == (warmed_to is none)

pub fn Command.unheated(fan: FanSpeed, now: Moment) -> Command {
  Command { setting: Setting { fan }, heat: 0, warmed_to: none, valid_until: now + lifetime }
}

pub fn Command.given_at(self) -> Moment { @valid_until - lifetime }

pub fn Command.watts_at(self, at: Moment) -> Int {
  if at < @valid_until { @heat.units } else { 0 }
}

// Whether `heat` is what the setting draws in a trough with this airflow, rounded up to a watt.
// This checks `Setting.heat`, so it works from the physics and shares nothing with that.
pub fn Command.books_what_it_draws(self, airflow: Airflow) -> Bool {
  (grams_per_cubic_meter, millijoules_per_gram_degree) = (1_200, 1_005)

  // The airflow is by the minute, and the fan and the warming are in hundredths.
  per_watt = 1_000 * 60 * 100 * 100
  drawn = airflow * @setting.fan * grams_per_cubic_meter * @setting.warming.units
    * millijoules_per_gram_degree
  (@heat.units - 1) * per_watt < drawn <= @heat.units * per_watt
}
