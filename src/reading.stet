// A controller's report, as it's saved.
import ./air { Air, gentlest, Setting }
import ./command { Command }
import ./units { ScaleWeight }

// What a controller measured. `last_command` is the one that its report replaced, so a batch's
// readings say what air was ordered for it.
pub data Reading {
  at: Moment,
  weight: ScaleWeight,
  air: Air,
  // This counts only for time that no command covers, as in readings that an early release saved.
  setting: Setting = gentlest,
  last_command: Command? = none,
  // Whether `at` may put it before things that came first, so that its weight can't be used.
  is_mistimed: Bool = false,
}
