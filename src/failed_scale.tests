// What happens to a batch whose scale fails while its controller goes on reporting.
import json
import server/scenarios { TestClient, wait }
import ./scene { change_form, connect, Controller, load, moisture_and_warnings, with_factory }
import ./units

with scenarios

// Runs `scene` at minute 10, with a batch in t1 whose scale has shown nothing since minute 1.
fn with_failed_scale(scene: fn(TestClient, Controller)) {
  with_factory((officer, worker) => {
    (controller, _) = (connect(officer, "t1"), load(worker, "t1"))
    _ = controller.reports(1000)
    expect controller.goes_on(9, 0).json_at("warm_air_kw") == "180.900"
    expect moisture_and_warnings(officer) == `78.00 ["impossible_weight"]`

    reply = controller.goes_on(1, 0)
    expect reply.json_at("warm_air_kw") == "0.000" and reply.json_at("warm_to_celsius") == "null"
    expect reply.int_at("fan_percent") == 100
    scene(officer, controller)
  })
}

test "ten minutes after its last usable weight, a batch is planned with no warm air" {
  with_failed_scale((officer, _) => {
    expect moisture_and_warnings(officer) == `78.00 ["impossible_weight","scale_failed"]`
    seen = officer.get("/plan")
    expect seen.json_at("batches.0.warm_air_kw") == "0.000"
    expect 19.5h < json.decode<Moment>(seen.json_at("batches.0.ready_at")) - Clock.now() < 20.5h
  })
}

test "a usable weight brings the warm air back" {
  with_failed_scale((officer, controller) => {
    expect controller.goes_on(9, 0).json_at("warm_air_kw") == "0.000"
    expect controller.goes_on(1, 950).json_at("warm_air_kw") == "180.900"
    expect moisture_and_warnings(officer) == "76.84 []"
  })
}

test "another batch gets the heat that a failed scale has given up" {
  with_failed_scale((officer, _) => {
    _ = load(officer, "t2")
    second = connect(scene.logged_in("manager"), "t2")  // Issuing a key takes a recent login.
    expect second.reports(1000).json_at("warm_air_kw") == "180.900"
    expect officer.get("/plan").text_at("batches.0.trough") == "t2"
  })
}

test "a scale that never gave a usable weight fails ten minutes after the loading" {
  with_factory((officer, worker) => {
    (controller, _) = (connect(officer, "t1"), load(worker, "t1"))
    _ = controller.reports(0)
    expect controller.goes_on(9, 0).json_at("warm_air_kw") == "180.900"
    expect controller.goes_on(1, 0).json_at("warm_air_kw") == "0.000"
  })
}

test "weights that are only ignored for a leaf change don't stop the warm air" {
  with_factory((officer, worker) => {
    (controller, id, loaded_at) = (connect(officer, "t1"), load(worker, "t1"), Clock.now())
    _ = controller.reports(1000)
    _ = controller.goes_on(24, 1000)
    _ = controller.goes_on(16, 900)
    removal = change_form("removed", 100, loaded_at + 10m).put("finished_at", Clock.now()).finish()
    expect worker.post("/batches/{id}/leaf-changes", removal).status() == 201

    for minutes in [1, 2] {
      expect controller.goes_on(minutes, 900).json_at("warm_air_kw") == "180.900"
      expect moisture_and_warnings(officer) == "78.00 []"
    }
  })
}

test "recording the removal that explains a weight ends the failure at once" {
  with_factory((officer, worker) => {
    (controller, id, loaded_at) = (connect(officer, "t1"), load(worker, "t1"), Clock.now())
    _ = controller.reports(1000)
    expect controller.goes_on(15, 200).json_at("warm_air_kw") == "0.000"

    removal = change_form("removed", 800, loaded_at).put("finished_at", loaded_at + 1m).finish()
    expect worker.post("/batches/{id}/leaf-changes", removal).status() == 201
    expect moisture_and_warnings(officer) == "78.00 []"
    expect officer.get("/plan").json_at("batches.0.warm_air_kw") == "180.900"
  })
}

// The first is possible for 1,000 kg at 78%, and the rest aren't.
table Shown | weight: units.ScaleWeight {
  usable    | 950
  nothing   | 0
  too_light | 222
  too_heavy | 22_001
}

type Pause = Int where 1 <= it <= 7
data Report { minutes_later: Pause, shown: Shown }

test "a batch is warmed just while it has had a usable weight in the last ten minutes" (
  reports: [Report; 6],
) {
  set_time_limit(120s)
  with_factory((officer, worker) => {
    (controller, _) = (connect(officer, "t1"), load(worker, "t1"))
    var minutes_unweighed = 0
    for report in reports {
      wait(report.minutes_later * 1m)
      minutes_unweighed = if report.shown is :usable {
        0
      } else {
        minutes_unweighed + report.minutes_later
      }

      has_failed = minutes_unweighed >= 10
      expected = if has_failed { "0.000" } else { "180.900" }
      expect controller.reports(report.shown.weight).json_at("warm_air_kw") == expected

      seen = officer.get("/plan")
      expect seen.json_at("warm_air_kw") == expected and seen.contains("scale_failed") == has_failed
    }
  })
}
