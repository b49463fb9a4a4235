import tasks
import server/scenarios { wait }
import ./scene { connect, load, start_shift, with_factory }

const on_r1 = `{"roller":"r1"}`

test "a batch that's being rolled keeps its roller, in the plan too" with scenarios {
  with_factory((officer, worker) => {
    (first, second) = (load(worker, "t1"), load(worker, "t2"))
    _ = connect(officer, "t2").reports(520)
    expect worker.post("/batches/{first}/roll", on_r1).is_time_near("ends_at", 30m)
    expect worker.get("/batches/{first}").text_at("stage") == "rolled"

    start_shift(officer, "r1", Clock.now() - 1h)
    expect officer.delete("/rollers/r1").text_at("error") == "roller_busy"
    expect worker.post("/batches/{second}/roll", on_r1).text_at("error") == "roller_busy"
    expect officer.get("/plan").is_time_near("batches.0.rolling.starts_at", 30m)

    wait(30m)
    expect worker.post("/batches/{second}/roll", on_r1).status() == 200
  })
}

test "a worker can free a roller that's done early, but not start its shift" with scenarios {
  with_factory((officer, worker) => {
    for _ in 0..2 {
      expect worker.post("/batches/{load(worker, "t1")}/roll", on_r1).status() == 200
      expect worker.post("/rollers/r1/finish", "").status() == 204
    }

    start_shift(officer, "r1", Clock.now() + 1h)
    expect worker.post("/rollers/r1/finish", "").status() == 204
    expect worker.post("/batches/{load(worker, "t1")}/roll", on_r1).status() == 409
  })
}

test "when two batches go to one roller at once, only one gets it" with scenarios {
  with_factory((_, worker) => {
    ids = [load(worker, "t1"), load(worker, "t2")]
    statuses = simulate(
      only: [],
      () => tasks.map_index(2, i => worker.post("/batches/{ids[i]}/roll", on_r1).status()),
    )
    expect statuses.sorted() == [200, 409]
  })
}
