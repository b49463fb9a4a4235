// A controller's report, as it's saved.
import server/store
import ./air { Air, gentlest, Setting }
import ./command { Command }
import ./units { ScaleWeight }

// What a controller measured. `last_command` is the one that its report replaced, so a batch's
// readings say what air was ordered for it.
pub data Reading {
  at: Moment,
  weight: ScaleWeight,
  air: Air,
  // Only old data sets this. Early releases saved no commands, and gave here the setting that had
  // run since the reading before.
  legacy_setting: Setting = gentlest,
  last_command: Command? = none,
  // Whether `at` may put it before things that came first, so that its weight can't be used.
  is_mistimed: Bool = false,
}

pub Reading is store.Row { legacy_setting as "setting" }
