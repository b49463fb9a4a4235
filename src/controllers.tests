import server/scenarios { wait }
import ./scene { connect, hire, load, reading_form, with_factory }

test "readings give a batch its moisture and its drying rate" with scenarios {
  with_factory((officer, worker) => {
    (controller, id) = (connect(officer, "t1"), load(worker, "t1"))
    _ = controller.reports(1000)
    wait(1h)
    _ = controller.reports(880)
    batch = worker.get("/batches/{id}")
    expect batch.json_at("moisture_percent") == "75.00"
    expect batch.json_at("drying_percent_per_hour") == "3.00"
  })
}

test "only a trough's latest key reports for it, and does nothing else" with scenarios {
  with_factory((officer, _) => {
    (replaced, controller) = (connect(officer, "t1"), connect(officer, "t1"))
    form = reading_form(0).finish()
    expect replaced.reports(0).status() == 401
    expect controller.client.post("/troughs/t2/readings", form).status() == 403
    expect controller.client.get("/batches").status() == 401
    expect officer.post("/troughs/t1/readings", form).status() == 401
    expect officer.post("/troughs/t9/key", "").status() == 404
    expect officer.delete("/troughs/t1").status() == 204
    expect controller.reports(0).status() == 401
  })
}

test "officers can take turns at replacing a key" with scenarios {
  with_factory((manager, _) => {
    officer = hire(manager, "nimal", "officer")
    keys = [connect(manager, "t1"), connect(officer, "t1"), connect(manager, "t1")]
    expect keys.map(key => key.reports(0).status() == 401) == [true, true, false]
  })
}

test "a reading counts for the time that it was taken" with scenarios {
  with_factory((officer, worker) => {
    (controller, id) = (connect(officer, "t1"), load(worker, "t1"))
    _ = controller.reports_for(Clock.now() - 1m, 500)
    expect worker.get("/batches/{id}").json_at("moisture_percent") == "78.00"

    wait(1h)
    _ = controller.reports(880)
    _ = controller.reports_for(Clock.now() - 30m, 940)
    expect controller.reports_for(Clock.now() + 1h, 500).text_at("error") == "future_time"
    expect worker.get("/batches/{id}").json_at("moisture_percent") == "75.00"
  })
}
