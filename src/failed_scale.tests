// What happens to a batch whose scale fails while its controller goes on reporting.
import server/scenarios { wait }
import ./scene { Load, logged_in, read_plan }
import ./test_rig { Rig, with_rig }
import ./units

with scenarios

// Runs `scene` at minute 10, with a batch in t1 whose scale has shown nothing since minute 1.
fn with_failed_scale(scene: fn(Rig)) {
  with_rig(rig => {
    rig.controller.begins_with(1000)
    expect rig.controller.goes_on(9, 0).json_at("warm_air_kw") == "180.900"
    expect rig.moisture_and_warnings() == `78.00 ["impossible_weight"]`

    reply = rig.controller.goes_on(1, 0)
    expect reply.json_at("warm_air_kw") == "0.000" and reply.json_at("warm_to_celsius") == "null"
    expect reply.int_at("fan_percent") == 100
    scene(rig)
  })
}

test "ten minutes after its last usable weight, a batch is planned with no warm air" {
  with_failed_scale(rig => {
    expect rig.moisture_and_warnings() == `78.00 ["impossible_weight","scale_failed"]`
    expect rig.planned_heat() == 0
    expect 19.5h < rig.ready_at() - Clock.now() < 20.5h
  })
}

test "a usable weight brings the warm air back" {
  with_failed_scale(rig => {
    expect rig.controller.goes_on(9, 0).json_at("warm_air_kw") == "0.000"
    expect rig.controller.goes_on(1, 950).json_at("warm_air_kw") == "180.900"
    expect rig.moisture_and_warnings() == "76.84 []"
  })
}

test "another batch gets the heat that a failed scale has given up" {
  with_failed_scale(rig => {
    officer = logged_in("manager")  // Issuing a key takes a recent login.
    second = Rig(officer, rig.worker, Load { trough: "t2" })
    expect second.controller.reports(1000).json_at("warm_air_kw") == "180.900"
    expect rig.queue() == ["t2 hurrying", "t1 hurrying"]
  })
}

test "a scale that never gave a usable weight fails ten minutes after the loading" {
  with_rig(rig => {
    rig.controller.begins_with(0)
    expect rig.controller.goes_on(9, 0).json_at("warm_air_kw") == "180.900"
    expect rig.controller.goes_on(1, 0).json_at("warm_air_kw") == "0.000"
  })
}

test "weights that are only ignored for a leaf change don't stop the warm air" {
  with_rig(rig => {
    rig.controller.begins_with(1000, minutes: 24)
    rig.controller.goes_on(16, 900)
    rig.records("removed", 100, 10, 40)

    for minutes in [1, 2] {
      expect rig.controller.goes_on(minutes, 900).json_at("warm_air_kw") == "180.900"
      expect rig.moisture_and_warnings() == "78.00 []"
    }
  })
}

test "recording the removal that explains a weight ends the failure at once" {
  with_rig(rig => {
    rig.controller.begins_with(1000)
    expect rig.controller.goes_on(15, 200).json_at("warm_air_kw") == "0.000"

    rig.records("removed", 800, 0, 1)
    expect rig.moisture_and_warnings() == "78.00 []"
    expect rig.planned_heat() == 180.9
  })
}

// The first is possible for 1,000 kg at 78%, and the rest aren't.
table Shown | weight: units.ScaleWeight {
  usable    | 950
  nothing   | 0
  too_light | 222
  too_heavy | 22_001
}

type Pause = Int where 1 <= it <= 7
data Report { minutes_later: Pause, shown: Shown }

test "a batch is warmed just while it has had a usable weight in the last ten minutes" (
  reports: [Report; 6],
) {
  set_time_limit(120s)
  with_rig(rig => {
    var minutes_unweighed = 0
    for report in reports {
      wait(report.minutes_later * 1m)
      minutes_unweighed = if report.shown is :usable {
        0
      } else {
        minutes_unweighed + report.minutes_later
      }

      has_failed = minutes_unweighed >= 10
      expected = if has_failed { "0.000" } else { "180.900" }
      expect rig.controller.reports(report.shown.weight).json_at("warm_air_kw") == expected
      expect "{read_plan(rig.officer).warm_air_kw}" == expected
      expect rig.planned().warnings.has("scale_failed") == has_failed
    }
  })
}
