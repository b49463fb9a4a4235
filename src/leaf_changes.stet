// The routes with which workers record the leaf that they add or remove.
import error
import json { Json }
import server/http { Request, Response, SignedIn }
import server/verbs { Verbs }
import ./leaf_change { LeafChange, Movement }
import ./reported_time
import ./state { database }
import ./units { LeafWeight, Moisture }

pub fn add_routes(edit router: http.Router<Text>) {
  router.write("POST /batches/:id/leaf-changes", record_change)
  router.read("GET /batches/:id/leaf-changes", list_changes)
  router.write("DELETE /batches/:id/leaf-changes/:change", withdraw_change)
}

type Kind = added | removed

// `started_at` has no default, because it's what tells which readings already show the change.
data ChangeForm is Json {
  kind: Kind,
  weight_kg: LeafWeight,
  moisture_percent: Moisture?,
  started_at: Moment,
  finished_at: Moment?,
}

// How long after its start a change may be recorded, and still be taken to have finished just now.
const longest_without_finish = 15m

fn ChangeForm.lacks_finish(self, now: Moment) -> Bool {
  @finished_at is none and now - @started_at > longest_without_finish
}

fn ChangeForm.to_change(self, loaded_at: Moment, now: Moment) -> LeafChange {
  started_at = reported_time.resolve(@started_at, now)
  finished_at = reported_time.resolve(@finished_at, now)
  error.check(started_at <= finished_at, "A change can't finish before it starts.")
  reported_time.require_after_loading(started_at, loaded_at)
  error.check(@kind is :added or @moisture_percent is none, "Only added leaf has its own moisture.")
  error.check(
    not @lacks_finish(now),
    "That change started over 15 minutes ago, so send its finished_at.",
  )

  movement: Movement = match @kind {
    :added => :added(@weight_kg, @moisture_percent)
    :removed => :removed(@weight_kg)
  }

  LeafChange { movement, started_at, finished_at }
}

data ChangeView {
  id: Text,
  kind: Kind,
  weight_kg: LeafWeight,
  moisture_percent: Moisture?,
  started_at: Moment,
  finished_at: Moment,
  roller: Text?,
}

ChangeView is Json { writes_null = true }

fn change_view(id: Str, change: LeafChange) -> ChangeView {
  moisture_percent: Moisture? = if change.movement is :added(_, given) { given } else { none }
  (kind, weight_kg) = match change.movement {
    :added(weight, _) => (Kind.added, weight)
    :removed(weight) => (Kind.removed, weight)
  }

  LeafChange { started_at, finished_at, roller, .. } = change
  ChangeView { id, kind, weight_kg, moisture_percent, started_at, finished_at, roller }
}

fn record_change(caller: SignedIn<Text>, request: Request, id: Str, form: ChangeForm) -> Response {
  database.write(request, caller, (state, tx) => {
    change = form.to_change(state.withering_batch(id).loaded_at, tx.now)
    change_id = tx.new_id()
    state.record_change(id, change_id, change)
    http.json_of(201, change_view(change_id, change))
  })
}

data ChangeList is Json { leaf_changes: List<ChangeView> }

fn list_changes(_: SignedIn<Text>, request: Request, id: Str) -> ChangeList {
  database.read(request, state => {
    _ = error.found(state.batches.get(id))
    rows = state.leaf_changes.all().under(id).to_list()
    ChangeList { leaf_changes: rows.map(((key, change)) => change_view(key.1, change)) }
  })
}

// For a change that was recorded by mistake.
fn withdraw_change(caller: SignedIn<Text>, request: Request, id: Str, change: Str) -> Response {
  database.write(request, caller, (state, _) => {
    _ = error.found(state.leaf_changes.get((id, change)))
    state.withdraw_change(id, change)
    http.empty(204)
  })
}
