// The routes that load, show and unload batches.
import error
import format
import json { Json }
import server/http { Request, Response, SignedIn, Staff }
import server/verbs { Verbs }
import ./batch { Batch, Recipe, Stage }
import ./state { database }
import ./units { LeafWeight, Moisture, Name, Percent }

// Deleting a full quota of readings takes about 150 ms, which is too near the usual limit.
pub const unloading = http.Options { cpu: 1s }

pub fn add_routes(edit router: http.Router<Text>) {
  router.write("POST /batches", load_batch)
  router.read("GET /batches", list_batches)
  router.read("GET /batches/:id", show_batch)
  router.write("PATCH /batches/:id", change_recipe)
  router.with(unloading, group => group.write("POST /batches/:id/discard", discard_batch))
}

data BatchView {
  id: Text,
  trough: Text,
  stage: Stage,
  loaded_at: Moment,
  unloaded_at: Moment?,
  loaded_weight_kg: LeafWeight,
  loaded_moisture_percent: Moisture,
  weighed_at: Moment?,
  weight_kg: LeafWeight,
  moisture_percent: Moisture,
  drying_percent_per_hour: Percent?,
  next_turn_at: Moment?,
  recipe: format.Flat<Recipe>,
}

BatchView is Json { writes_null = true }

fn batch_view(id: Str, batch: Batch) -> BatchView {
  claim result.moisture_percent == batch.estimate.moisture
    and result.weight_kg == batch.estimate.weight

  BatchView {
    id,
    trough: batch.trough,
    stage: batch.stage,
    loaded_at: batch.loaded_at,
    unloaded_at: batch.unloaded_at,
    loaded_weight_kg: batch.loaded_weight,
    loaded_moisture_percent: batch.loaded_moisture,
    weighed_at: batch.estimate.weighed_at,
    weight_kg: batch.estimate.weight,
    moisture_percent: batch.estimate.moisture,
    drying_percent_per_hour: batch.estimate.drying_per_hour,
    next_turn_at: batch.next_turn_at(),
    recipe: format.Flat(batch.recipe),
  }
}

data LoadForm is Json {
  trough: Name,
  weight_kg: LeafWeight,
  moisture_percent: Moisture,
  recipe: format.Flat<Recipe>,
}

fn load_batch(caller: SignedIn<Text>, request: Request, form: LoadForm) -> Response {
  database.write(request, caller, (state, tx) => {
    state.require_empty_trough(form.trough)
    state.require_cool_trough(form.trough, form.recipe.value.max_celsius, tx.now)
    id = tx.new_id()
    batch = Batch(form.trough, form.weight_kg, form.moisture_percent, form.recipe.value, tx.now)
    state.batches.insert(id, batch)
    http.json_of(201, batch_view(id, batch))
  })
}

type PageSize = Int where 1 <= it <= 200
data Wanted is http.Query { from: Text = "", limit: PageSize = 50 }

data BatchPage { batches: List<BatchView>, next: Text? }
BatchPage is Json { writes_null = true }

fn list_batches(_: SignedIn<Text>, request: Request, wanted: Wanted) -> BatchPage {
  database.read(request, state => {
    page = state.batches.all()
      .reversed()
      .page(wanted.from, wanted.limit, (id, batch) => batch_view(id, batch))
    BatchPage { batches: page.items, next: page.next }
  })
}

fn show_batch(_: SignedIn<Text>, request: Request, id: Str) -> BatchView {
  database.read(request, state => batch_view(id, error.found(state.batches.get(id))))
}

fn change_recipe(
  officer: Staff<Text>,
  request: Request,
  id: Str,
  patch: http.Patch<Recipe>,
) -> Response {
  database.write(request, officer, (state, _) => {
    var batch = state.withering_batch(id)
    batch.recipe = patch.applied_to(batch.recipe)
    state.batches.put(id, batch)
    state.reestimate(id)
    http.json_of(200, batch_view(id, state.withering_batch(id)))
  })
}

fn discard_batch(officer: Staff<Text>, request: Request, id: Str) -> Response {
  database.write(request, officer, (state, tx) => {
    http.json_of(200, batch_view(id, state.unload(id, :discarded, tx.now)))
  })
}
