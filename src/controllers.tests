import server/scenarios { TestClient, power_loss, start, wait }
import ./scene { connect, Controller, hire, load, reading_form, with_factory }

test "readings give a batch its moisture and its drying rate" with scenarios {
  with_factory((officer, worker) => {
    (controller, id) = (connect(officer, "t1"), load(worker, "t1"))
    _ = controller.reports(1000)
    wait(1h)
    _ = controller.reports(880)
    batch = worker.get("/batches/{id}")
    expect batch.json_at("moisture_percent") == "75.00"
    expect batch.json_at("drying_percent_per_hour") == "3.00"
  })
}

test "only a trough's latest key reports for it, and does nothing else" with scenarios {
  with_factory((officer, _) => {
    (replaced, controller) = (connect(officer, "t1"), connect(officer, "t1"))
    form = reading_form(0).finish()
    expect replaced.reports(0).status() == 401
    expect controller.client.post("/troughs/t2/readings", form).status() == 403
    expect controller.client.get("/batches").status() == 401
    expect officer.post("/troughs/t1/readings", form).status() == 401
    expect officer.post("/troughs/t9/key", "").status() == 404
    expect officer.delete("/troughs/t1").status() == 204
    expect controller.reports(0).status() == 401
  })
}

test "officers can take turns at replacing a key" with scenarios {
  with_factory((manager, _) => {
    officer = hire(manager, "nimal", "officer")
    keys = [connect(manager, "t1"), connect(officer, "t1"), connect(manager, "t1")]
    expect keys.map(key => key.reports(0).status() == 401) == [true, true, false]
  })
}

test "a reading counts for the time that it was taken" with scenarios {
  with_factory((officer, worker) => {
    (controller, id) = (connect(officer, "t1"), load(worker, "t1"))
    _ = controller.reports_for(Clock.now() - 1m, 500)
    expect worker.get("/batches/{id}").json_at("moisture_percent") == "78.00"

    wait(1h)
    _ = controller.reports(880)
    _ = controller.reports_for(Clock.now() - 30m, 940)
    expect controller.reports_for(Clock.now() + 1h, 500).text_at("error") == "future_time"
    expect worker.get("/batches/{id}").json_at("moisture_percent") == "75.00"
  })
}

test "an empty trough is stopped, and a batch for an idle roller is warmed to its limit"
    with scenarios {
  with_factory((officer, worker) => {
    controller = connect(officer, "t1")
    expect controller.reports(0).int_at("fan_percent") == 0

    id = load(worker, "t1")
    reply = controller.reports(1000)
    expect reply.int_at("fan_percent") == 100
    expect reply.json_at("warm_air_kw") == "180.900" and reply.json_at("warm_to_celsius") == "30.00"

    expect officer.patch("/batches/{id}", `{"max_celsius":19}`).status() == 200
    expect controller.reports(1000).json_at("warm_to_celsius") == "null"
  })
}

// Runs `scene` with two loaded troughs, of which the first has just been given 180.9 of the 200 kW.
fn with_rivals(scene: fn(TestClient, Controller, Controller)) {
  with_factory((officer, worker) => {
    for trough in ["t1", "t2"] { _ = load(worker, trough) }
    (first, second) = (connect(officer, "t1"), connect(officer, "t2"))
    expect kilowatts(first, 1000) == "180.900"
    scene(officer, first, second)
  })
}

fn kilowatts(controller: Controller, weight: ScaleWeight) -> Text {
  controller.reports(weight).json_at("warm_air_kw")
}

test "heat moves to a drier batch only once the other trough has given it up" with scenarios {
  with_rivals((_, first, second) => {
    power_loss()
    start([])
    expect kilowatts(second, 900) == "18.995"
    expect kilowatts(first, 1000) == "18.995"
    expect kilowatts(second, 900) == "180.900"
  })
}

test "a silent controller keeps its heat until its command runs out" with scenarios {
  with_rivals((_, _, second) => {
    wait(9m)
    expect kilowatts(second, 1000) == "18.995"
    wait(1m)
    expect kilowatts(second, 1000) == "180.900"
  })
}

test "once the capacity is lowered, no heat is given until it fits" with scenarios {
  with_rivals((officer, first, second) => {
    expect officer.put("/heater", `{"capacity_kw":90.45}`).status() == 200
    expect kilowatts(second, 900) == "0.000"
    expect kilowatts(first, 1000) == "0.000"
    expect kilowatts(second, 900) == "90.450"
  })
}

test "a repeated report gets a fresh command" with scenarios {
  with_rivals((_, first, second) => {
    repeater = Controller { ..first, client: first.client.with_header("idempotency-key", "k") }
    expect kilowatts(repeater, 1000) == "180.900"
    _ = second.reports(900)
    expect kilowatts(repeater, 1000) == "18.995"
  })
}

test "an emptied trough isn't removed until it has given up its heat" with scenarios {
  with_rivals((officer, first, _) => {
    id = officer.get("/batches").text_at("batches.1.id")
    expect officer.post("/batches/{id}/discard", "").text_at("trough") == "t1"
    expect officer.delete("/troughs/t1").status() == 409
    expect kilowatts(first, 0) == "0.000"
    expect officer.delete("/troughs/t1").status() == 204
  })
}

data Report { is_first: Bool, weight: ScaleWeight, air: Air, minutes_later: u8 }

// The search in main.tests can't sign in as a controller, so this stands in for it.
test "any readings get a command, and a plan" (reports: [Report; 6]) with scenarios {
  set_time_limit(120s)
  with_rivals((officer, first, second) => {
    for each in reports {
      wait(Int(each.minutes_later) * 1m)
      Controller { trough, client } = if each.is_first { first } else { second }
      form = ReadingForm {
        weight_kg: each.weight,
        air_celsius: each.air.temperature,
        humidity_percent: each.air.humidity,
        measured_at: none,
      }

      expect client.post("/troughs/{trough}/readings", json.encode(form)).status() == 200
      expect officer.get("/plan").int_at("batches.size") == 2
    }
  })
}
