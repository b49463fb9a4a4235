// The routes with which workers record what the rollers are really doing.
import error
import json { Json }
import server/http { Request, Response, SignedIn }
import server/verbs { Verbs }
import ./batches { unloading }
import ./charges { Charge }
import ./leaf_change { LeafChange }
import ./reported_time
import ./state { database, State }
import ./units { LeafWeight, Name }

pub fn add_routes(edit router: http.Router<Text>) {
  router.with(unloading, group => group.write("POST /batches/:id/roll", roll_batch))
  router.write("POST /rollers/:roller/finish", finish_rolling)
}

data RollForm is Json { roller: Name, weight_kg: LeafWeight?, started_at: Moment?, last: Bool? }

// What a worker takes from the trough.
type Portion =
  | part(weight: LeafWeight, started_at: Moment)
  | last(weight: LeafWeight, started_at: Moment?)
  | all_as_estimated

fn Portion.started_at(self) -> Moment? {
  match self {
    :part(_, started_at) => started_at
    :last(_, started_at) => started_at
    :all_as_estimated => none
  }
}

// When workers began to lift it, if they said. That has to be between the loading and now.
fn Portion.checked_start(self, loaded_at: Moment, now: Moment) -> Moment? {
  claim if succeeds { result == @started_at().map(start => min(start, now)) }

  start = reported_time.resolve(try @started_at(), now)
  reported_time.require_after_loading(start, loaded_at)
  start
}

fn RollForm.portion(self) -> Portion {
  // Any charge that's weighed may have a start, and a start is never dropped.
  claim if @weight_kg is not none and @started_at is not none { succeeds }
  claim if succeeds { result.started_at() == @started_at }

  match (@weight_kg, @started_at, @last) {
    (some(weight), some(started_at), none | some(false)) => :part(weight, started_at)
    (some(weight), started_at, some(true)) => :last(weight, started_at)
    (none, none, none) => :all_as_estimated
    else => fail error.bad_request(
      "Send weight_kg with started_at, last as true or both, or else send the roller alone."
    )
  }
}

// People judge a wither by hand too, so any batch may go to any free roller that can take the
// charge, whatever the plan says.
fn roll_batch(caller: SignedIn<Text>, request: Request, id: Str, form: RollForm) -> Response {
  portion = form.portion()
  database.write(request, caller, (state, tx) => {
    // No charge with a start leaves its batch with a weight from while it was being lifted.
    claim if succeeds and portion.started_at() is some(start) {
      not state.was_weighed_within(id, start - 2m, tx.now + 2m)
    }

    claim if succeeds and portion is :last(_, some(start)) {
      state.batches.row(id) is some(rolled)
        and rolled.stage is :rolled
        and (old state).gives_estimate_before(id, rolled, min(start, tx.now) - 2m)
    }

    // A charge that leaves some leaf is saved as a removal, from its start until now.
    claim if succeeds and portion is :part(given, start) {
      any change_id: Text {
        state.leaf_changes.row((id, change_id)) is some(removal)
          and removal.movement == :removed(given)
          and removal.roller == form.roller
          and removal.started_at == min(start, tx.now)
          and removal.finished_at == tx.now
      }
    }

    batch = state.withering_batch(id)
    lifted_from = portion.checked_start(batch.loaded_at, tx.now)
    weight = match portion {
      :part(given, _) | :last(given, _) => given
      :all_as_estimated => batch.estimate.weight
    }

    charge = start_charge(edit state, form.roller, weight, batch.recipe.rolling_time(), tx.now)
    if portion is :part(_, _) and lifted_from is some(started_at) {
      state.record_change(id, tx.new_id(), removal_for(charge, started_at))
    } else {
      _ = state.unload(id, :rolled, tx.now, lifted_from)
    }

    http.json_of(200, charge)
  })
}

// A charge's leaf is being lifted until its roller starts.
fn removal_for(charge: Charge, started_at: Moment) -> LeafChange {
  Charge { roller, starts_at, weight_kg, .. } = charge
  LeafChange { movement: :removed(weight_kg), started_at, finished_at: starts_at, roller }
}

fn start_charge(
  edit state: State,
  name: Str,
  weight: LeafWeight,
  rolling_time: Duration,
  now: Moment,
) -> Charge {
  var roller = state.rollers.get(name) else fail error.not_found("There's no such roller.")
  if roller.free_at(now) > now {
    fail error.conflict("That roller isn't free.", code: "roller_busy")
  }

  if roller.capacity is some(capacity) and weight > capacity {
    fail error.conflict("That charge is more than the roller takes.", code: "over_capacity")
  }

  ends_at = now + rolling_time
  roller.rolling_until = ends_at
  roller.last_charge = weight
  state.rollers.put(name, roller)
  Charge { roller: name, starts_at: now, ends_at, weight_kg: weight }
}

// A roller comes free by itself once its charge's time is up. This is for one that's done sooner.
fn finish_rolling(caller: SignedIn<Text>, request: Request, roller: Name) -> Response {
  database.write(request, caller, (state, _) => {
    if not state.rollers.update(roller, row => { row.rolling_until = none }) {
      fail error.not_found()
    }

    http.empty(204)
  })
}
