// The routes with which workers record what the rollers are really doing.
import error
import json { Json }
import server/http { Request, Response, SignedIn }
import server/verbs { Verbs }
import ./batches { unloading }
import ./state { database }
import ./units { Name }

pub fn add_routes(edit router: http.Router<Text>) {
  router.with(unloading, group => group.write("POST /batches/:id/roll", roll_batch))
  router.write("POST /rollers/:roller/finish", finish_rolling)
}

data RollForm is Json { roller: Name }
data RollingView is Json { roller: Text, starts_at: Moment, ends_at: Moment }

// People judge a wither by hand too, so any batch may go to any free roller, whatever the plan
// says.
fn roll_batch(caller: SignedIn<Text>, request: Request, id: Str, form: RollForm) -> Response {
  database.write(request, caller, (state, tx) => {
    batch = state.unload(id, :rolled, tx.now)
    var roller = state.rollers.get(form.roller) else fail error.not_found("There's no such roller.")
    if roller.free_at(tx.now) > tx.now {
      fail error.conflict("That roller isn't free.", code: "roller_busy")
    }

    ends_at = tx.now + batch.recipe.rolling_time()
    roller.rolling_until = ends_at
    state.rollers.put(form.roller, roller)
    http.json_of(200, RollingView { roller: form.roller, starts_at: tx.now, ends_at })
  })
}

// A roller comes free by itself once its batch's time is up. This is for one that's done sooner.
fn finish_rolling(caller: SignedIn<Text>, request: Request, roller: Name) -> Response {
  database.write(request, caller, (state, _) => {
    if not state.rollers.update(roller, row => { row.rolling_until = none }) {
      fail error.not_found()
    }

    http.empty(204)
  })
}
