import tasks
import server/scenarios
import ./scene { load, Load, try_to_load, with_factory }

test "a trough takes another batch only once it's empty" with scenarios {
  with_factory((officer, worker) => {
    first = load(worker, "t1")
    expect try_to_load(worker, Load { trough: "t1" }).text_at("error") == "trough_in_use"
    expect try_to_load(worker, Load { trough: "t9" }).status() == 404
    expect officer.delete("/troughs/t1").text_at("error") == "trough_in_use"

    expect officer.post("/batches/{first}/discard", "").text_at("stage") == "discarded"
    expect officer.post("/batches/{first}/discard", "").text_at("error") == "batch_unloaded"
    second = load(worker, "t1")

    newest = worker.get("/batches?limit=1")
    expect newest.text_at("batches.0.id") == second
    expect worker.get("/batches?from={newest.text_at("next")}").text_at("batches.0.id") == first
  })
}

test "when two workers load one trough at once, only one succeeds" with scenarios {
  with_factory((_, worker) => {
    statuses = simulate(
      only: [],
      () => tasks.map_index(2, _ => try_to_load(worker, Load { trough: "t1" }).status()),
    )
    expect statuses.sorted() == [201, 409]
  })
}

test "only an officer changes a recipe, and the rest of it stays" with scenarios {
  with_factory((officer, worker) => {
    path = "/batches/{load(worker, "t1")}"
    expect worker.patch(path, `{"max_celsius":45}`).status() == 403
    expect officer.patch(path, `{"max_celsius":61}`).status() == 400
    expect officer.patch(path, `{"max_celsius":28}`).status() == 200
    expect worker.get(path).json_at("max_celsius") == "28.00"
    expect worker.get(path).json_at("target_moisture_percent") == "58.00"
  })
}

test "patching a recipe changes only the field that was sent, even if others have defaults"
    with scenarios {
  fields = ["target_moisture_percent", "max_celsius", "rolling_minutes", "turn_every_minutes"]
  with_factory((officer, worker) => {
    path = "/batches/{load(worker, "t1")}"
    for value in [25, 26] {
      for sent in fields {
        before = worker.get(path)
        after = officer.patch(path, json.object().put(sent, value).finish())
        for field in fields {
          expect (after.json_at(field) != before.json_at(field)) == (field == sent)
        }
      }
    }
  })
}
