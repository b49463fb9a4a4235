// What a controller has been told to do.
import ./air { Setting }
import ./units { Celsius, FanSpeed, Heat }

// A controller shuts off its warm air once its command is this old. Until then the heat is counted
// as in use, even if the controller has gone silent or the plan has changed.
pub const lifetime = 10m

// `warmed_to` is the temperature of the air once `heat` has warmed it.
pub data Command { setting: Setting, heat: Heat, warmed_to: Celsius?, valid_until: Moment }
  where (heat == 0) == (warmed_to is none)

pub fn Command.unheated(fan: FanSpeed, now: Moment) -> Command {
  Command { setting: Setting { fan }, heat: 0, warmed_to: none, valid_until: now + lifetime }
}

pub fn Command.watts_at(self, at: Moment) -> Int {
  if at < @valid_until { @heat.units } else { 0 }
}

// How a controller whose last command was this one is running its trough.
pub fn Command.setting_at(self, at: Moment) -> Setting {
  if at < @valid_until { @setting } else { Setting { fan: @setting.fan } }
}
