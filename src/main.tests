// Tests of the server as a whole: who may call what, races and crashes.
import json
import tasks
import server/access_test { Customer }
import server/request_search
import server/scenarios { Reply, TestClient }
import ./scene {
  change_form, charge_form, connect, hire, last_charge_form, load, logged_in, roll_form,
  try_to_hire, with_factory, with_server,
}
import ./test_rig { with_rig }
import ./units

test "controllers that report at once share the heater" with scenarios {
  with_rig(rig => {
    troughs = [rig, rig.twin_in("t2"), rig.twin_in("t3")].map(each => each.controller)
    replies = simulate(only: [], () => tasks.map_index(3, i => troughs[i].reports(1000)))
    given = replies.sum(
      reply => units.Kilowatts.read(reply.json_at("warm_air_kw")) else panic("that isn't a number")
    )
    expect 180 < given <= 200
  })
}

fn record(worker: TestClient, batch: Str, form: Str, key: Int) -> Reply {
  worker.with_header("idempotency-key", "key-{key}").post("{batch}/leaf-changes", form)
}

test "whatever fails, an acknowledged leaf change is kept and a retry counts once" with scenarios {
  with_factory((_, worker) => {
    batch = "/batches/{load(worker, "t1")}"
    form = change_form("removed", 100, Clock.now()).finish()
    replies = simulate(() => tasks.map_index(2, key => record(worker, batch, form, key)))
    saved = worker.get("{batch}/leaf-changes")
    for reply in replies {
      if reply.end is :status(201) { expect saved.contains(reply.text_at("id")) }
    }

    for key in 0..2 { expect record(worker, batch, form, key).status() == 201 }
    expect worker.get(batch).json_at("weight_kg") == "800.000"
    expect worker.get(batch).json_at("moisture_percent") == "78.00"
  })
}

// Each "customer" is a shift in the same factory, with a trough and a roller of its own.
fn set_up_shift(name: Str) -> Customer {
  manager = logged_in("manager")
  (officer, worker) = (hire(manager, "{name}-officer", "officer"), hire(manager, name, "worker"))
  _ = try_to_hire(officer, "{name}-spare", "worker")
  passwords = json.object()
    .put("password", "{name}-spare of the loft")
    .put("new_password", "two leaves and a bud")
  _ = logged_in("{name}-spare").post("/password", passwords.finish())
  _ = try_to_hire(manager, "{name}-manager", "manager")
  _ = officer.put("/troughs/{name}-old", `{"airflow_m3_per_minute":900}`)
  _ = officer.delete("/troughs/{name}-old")
  _ = officer.put("/heater", `{"capacity_kw":200}`)
  _ = officer.put("/rollers/{name}", `{}`)
  _ = officer.put("/troughs/{name}", `{"airflow_m3_per_minute":900}`)
  _ = worker.post("/batches/{load(worker, name)}/roll", roll_form(name).finish())
  _ = worker.post("/rollers/{name}/finish", "")
  last = last_charge_form(name, 250)
  _ = worker.post("/batches/{load(worker, name)}/roll", last.finish())
  _ = worker.post("/rollers/{name}/finish", "")
  _ = worker.post(
    "/batches/{load(worker, name)}/roll",
    last.put("started_at", Clock.now()).finish(),
  )
  _ = worker.post("/rollers/{name}/finish", "")
  batch = load(worker, name)
  controller = connect(officer, name)
  _ = controller.reports(990)
  _ = worker.post("/batches/{batch}/leaf-changes", change_form("removed", 10, Clock.now()).finish())
  _ = officer.put("/rollers/{name}", `{"capacity_kg":250}`)
  charge = charge_form(name, 250, Clock.now())
  _ = worker.post("/batches/{batch}/roll", charge.finish())
  _ = worker.post("/rollers/{name}/finish", "")
  _ = worker.post("/batches/{batch}/roll", charge.put("last", false).finish())
  _ = worker.post("/rollers/{name}/finish", "")
  Customer {
    people: [officer, worker, controller.client],
    refused: [
      (worker, "PUT PATCH /*"),
      (worker, "/people/*"),
      (worker, "/troughs/*"),
      (worker, "DELETE /rollers/*"),
      (worker, "/batches/:id/discard"),
      (controller.client, "/* except /troughs/:trough/readings /login /healthz"),
    ],
  }
}

test "each route refuses those who may not use it" with scenarios {
  set_time_limit(5m)
  access_test.run(with_server, set_up_shift, [:shared("/*")])
}

test "no sequence of requests breaks a rule" (seed: request_search.Seed) with scenarios {
  request_search.run(with_server, seed, set_up_shift)
}
