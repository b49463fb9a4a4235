// Paces the fans on a tea factory's withering troughs, so that each batch reaches its target
// moisture when a roller is free.
//
// What must never happen, and what stops it:
// - Two charges are planned on one roller at once. `overview.plan_view` claims that they aren't,
//   and `State.rules` that a busy roller takes no other charge.
// - A roller is planned or given more than its capacity. `overview.plan_view` rules that out for
//   the plan, and `State.rules` for every charge that a roller takes.
// - Leaf is left out of a batch's charges, and nobody is told. `overview.plan_view` rules that out.
// - A batch's planned charges are less even than they could be. `overview.plan_view` rules that
//   out, and `charges.evened` that evening changes anything but their weights.
// - A partly rolled batch is hurried or warmed. `State.rules` rules that out for every command, and
//   `overview.plan_view` for the plan.
// - Warm air is assigned beyond the heater's capacity or a batch's temperature limit. `plan.make`
//   rules that out for a plan, and `State.rules` for every command that any route saves, and
//   every batch that it loads.
// - A batch whose scale has failed gets warm air. `State.rules` rules that out for every command,
//   and `overview.plan_view` for the plan.
// - Recorded leaf is mistaken for moisture, whether it's added, removed or lifted for a charge.
//   `wither.recorded_leaf_is_not_moisture` rules that out for leaf that didn't dry meanwhile. If it
//   did, `Gap.may_close_as` limits the error, and gap.tests checks `Gap.contents_at` against
//   simulated leaf. `rolling.roll_batch` claims that the lifting of a charge with a start is
//   ignored, even if it empties the trough, and `State.rules` that no saved estimate is stale.
//   `batch.with_margins` allows for the callers' clocks, and `State.is_mistimed` for the server's.
// - A batch's drying is judged by air that wasn't ordered for it. A replay takes its air from
//   `Orders`, and ordered_air.tests checks the finish that comes of that.
// - The scale contradicts a removal, and nobody is told. `wither.warnings_follow_history` says that
//   an estimate flags it, and `overview.plan_view` that the plan shows the flag.
// - A batch is late while there's air that it could have. `plan.is_well_paced` rules that out.
// - A batch is held back while a roller that it could be ready for is idle. `plan.make` gives each
//   place to the batch that could be ready soonest, and plan.tests searches for such a roller.
// - A trough holds two batches. The unique index in `BatchIndexes` refuses that.
// - Putting a roller changes a setting that wasn't sent. `equipment.put_roller` rules that out.
// - A worker changes the equipment or a recipe, or anyone but a trough's controller reports for it.
//   `State.rules` refuses those, whichever route tries.

import cores
import settings
import system
import server/auth
import server/config
import server/http
import server/members
import server/rules
import server/saved_state
import ./access { Role }
import ./accounts
import ./batches
import ./controllers
import ./equipment
import ./leaf_changes
import ./overview
import ./rolling
import ./state { database }
import ./turning

fn add_routes(edit router: http.Router<Text>) {
  accounts.add_routes(edit router)
  equipment.add_routes(edit router)
  batches.add_routes(edit router)
  controllers.add_routes(edit router)
  leaf_changes.add_routes(edit router)
  overview.add_routes(edit router)
  rolling.add_routes(edit router)
  turning.add_routes(edit router)
  router.health("/healthz", () => true)
}

fn sign_in(request: http.SignInRequest) -> auth.SignIn<Text> {
  members.identify_caller(request, database.members())
}

// An earlier release may have saved an estimate that lacks a warning or a weight. One that can't be
// replaced now is tried again at its batch's next report, which is no reason to leave every trough
// unpaced.
fn refresh_estimates() {
  for (id, _) in database.state().withering_batches() {
    database.change(rules.no_caller(), (state, _) => state.reestimate(id)) catch e {
      Log.line("couldn't refresh the estimate of batch {id}: {e}")
    }
  }
}

pub fn main() {
  system.private_file_modes()  // so that this machine's other users can't read what it saves
  host = settings.host("HOST") else "127.0.0.1"
  port = settings.port("PORT") else 8080
  http_config = http.Config {
    max_body: 65_536,
    staff_role: access.officer_rank,
    logged_params: ["change", "id", "roller", "trough"],
  }

  // Check the settings first, since opening the data may upgrade it, and that can't be undone.
  http_config.validate(host)
  with saved_state.Store = database.open() {
    members.add_admin_from_env("ADMIN_NAME", "ADMIN_PASSWORD", database, role: Role.manager.rank)
    refresh_estimates()
    cores.each(config.core_count(port), _ => {
      http.serve(
        host,
        port,
        http_config,
        sign_in,
        http.coded_errors,
        add_routes,
        store: database.upkeep(),
      )
    })
  }
}
