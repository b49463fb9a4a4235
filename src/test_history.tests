// Helpers for the tests that replay a batch's history without a server.
import ./air { Air, Setting }
import ./command { Command }
import ./leaf { Leaf }
import ./leaf_change { Handling, Movement }
import ./reading { Reading }
import ./units { FanSpeed, Moisture, ScaleWeight }
import ./wither { replay, Wither }

pub const intake = Air { temperature: 20, humidity: 70 }

pub fn minute(n: Int) -> Moment { Moment.epoch() + n * 1m }

pub fn reading_at(at: Int, weight: ScaleWeight) -> Reading {
  Reading { at: minute(at), weight, air: intake }
}

pub fn change(from: Int, to: Int, movement: Movement) -> Handling {
  (started_at, finished_at) = (minute(from), minute(to))
  Handling { movement, started_at, finished_at, from: started_at, until: finished_at }
}

// The command for this setting, in a trough of 900 cubic meters a minute.
pub fn ordered(setting: Setting, at: Moment) -> Command {
  unheated = Command.unheated(setting.fan, at)
  if setting.warming == 0 { return unheated }
  Command {
    ..unheated,
    setting,
    heat: setting.heat(900),
    warmed_to: intake.temperature + setting.warming,
  }
}

// The readings as the server saves them, if the trough has had this fan since minute 0. Each report
// comes in as soon as it can, and replaces the command that the one before it got.
pub fn under_fan(fan: FanSpeed, readings: [Reading]) -> List<Reading> {
  var saved = List<Reading>(), last_report = minute(0)
  for each in readings {
    saved.push(Reading { ..each, last_command: ordered(Setting { fan }, last_report) })
    last_report = max(last_report, each.at)
  }

  saved
}

// Replays 1,000 kg at 78%, which was loaded at minute 0.
pub fn replayed(changes: [Handling], saved: [Reading]) -> Wither {
  replay(Leaf(1000, 78), minute(0), changes, saved) else panic("these changes are possible")
}

// The same at full fan.
pub fn wither_of(changes: [Handling], readings: [Reading]) -> Wither {
  replayed(changes, under_fan(100, readings))
}

// All that a batch's rate, finish and settings go by.
pub fn outlook(wither: Wither) -> (Moisture, F64?, F64) {
  (
    wither.leaf.moisture(),
    wither.curve.percent_per_hour(),
    wither.curve.exposure_needed(wither.leaf, 58),
  )
}
