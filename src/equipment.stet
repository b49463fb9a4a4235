// The routes with which an officer describes the factory.
import error
import json { Json }
import server/api_keys
import server/http { Request, Response, SignedIn, Staff }
import server/verbs { Verbs }
import ./state { database, Roller, Trough }
import ./units { Airflow, Heat, LeafWeight, Name }

pub fn add_routes(edit router: http.Router<Text>) {
  router.read("GET /equipment", show_equipment)
  router.write("PUT /heater", put_heater)
  router.write("PUT /troughs/:trough", put_trough)
  router.write("DELETE /troughs/:trough", remove_trough)
  router.write("PUT /rollers/:roller", put_roller)
  router.write("DELETE /rollers/:roller", remove_roller)
}

data TroughForm is Json { airflow_m3_per_minute: Airflow }
data TroughView is Json { name: Text, airflow_m3_per_minute: Airflow }

fn trough_view(name: Str, trough: Trough) -> TroughView {
  TroughView { name, airflow_m3_per_minute: trough.airflow }
}

fn put_trough(officer: Staff<Text>, request: Request, trough: Name, form: TroughForm) -> Response {
  database.write(request, officer, (state, _) => {
    row = Trough { airflow: form.airflow_m3_per_minute }
    state.troughs.put(trough, row)
    http.json_of(200, trough_view(trough, row))
  })
}

fn remove_trough(officer: Staff<Text>, request: Request, trough: Name) -> Response {
  database.write(request, officer, (state, tx) => {
    state.require_empty_trough(trough)
    if state.commands.get(trough) is some(command) and command.watts_at(tx.now) > 0 {
      fail error.conflict("That trough is still drawing warm air.", code: "trough_in_use")
    }

    state.commands.remove(trough)
    api_keys.revoke_team_keys(edit tx, trough)
    state.troughs.remove(trough)
    http.empty(204)
  })
}

// A setting that's left out is kept, and a null removes it.
data RollerForm is Json { available_from: Moment??, capacity_kg: LeafWeight?? }

data RollerView { name: Text, free_at: Moment, capacity_kg: LeafWeight? }
RollerView is Json { writes_null = true }

fn roller_view(name: Str, roller: Roller, now: Moment) -> RollerView {
  RollerView { name, free_at: roller.free_at(now), capacity_kg: roller.capacity }
}

fn put_roller(officer: Staff<Text>, request: Request, roller: Name, form: RollerForm) -> Response {
  database.write(request, officer, (state, tx) => {
    // The settings that were sent are saved, and nothing else about any roller changes.
    claim if succeeds {
      was = (old state).rollers.row(roller) else Roller {}
      state.rollers.differs_only_at((old state).rollers, roller)
        and state.rollers.row(roller) == Roller {
          ..was,
          available_from: form.available_from else was.available_from,
          capacity: form.capacity_kg else was.capacity,
        }
    }

    var row = state.rollers.get(roller) else Roller {}
    if form.available_from is some(time) { row.available_from = time }
    if form.capacity_kg is some(capacity) { row.capacity = capacity }
    state.rollers.put(roller, row)
    http.json_of(200, roller_view(roller, row, tx.now))
  })
}

fn remove_roller(officer: Staff<Text>, request: Request, roller: Name) -> Response {
  database.write(request, officer, (state, tx) => {
    if error.found(state.rollers.get(roller)).rolling_until is some(until) and until > tx.now {
      fail error.conflict("That roller is rolling a batch.", code: "roller_busy")
    }

    state.rollers.remove(roller)
    http.empty(204)
  })
}

data HeaterForm is Json { capacity_kw: Heat }

fn put_heater(officer: Staff<Text>, request: Request, form: HeaterForm) -> Response {
  database.write(request, officer, (state, _) => {
    state.heater_capacity = form.capacity_kw
    http.json_of(200, form)
  })
}

data EquipmentView is Json {
  heater: HeaterForm,
  troughs: List<TroughView>,
  rollers: List<RollerView>,
}

fn show_equipment(_: SignedIn<Text>, request: Request) -> EquipmentView {
  now = Clock.now()
  database.read(request, state => EquipmentView {
    heater: HeaterForm { capacity_kw: state.heater_capacity },
    troughs: state.troughs.all().to_list().map(((name, row)) => trough_view(name, row)),
    rollers: state.rollers.all().to_list().map(((name, row)) => roller_view(name, row, now)),
  })
}
