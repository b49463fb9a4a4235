// Reports that come while the server's clock is behind what it has already recorded.
import server/scenarios { move_clock, power_loss, start, wait }
import ./scene { change_form }
import ./test_rig { Rig, with_rig }
import ./units { Kilograms }

with scenarios

// Records the change from 1,000 kg to `weight`, which took the last 15 seconds. Returns its id.
fn Rig.has_just_changed_to(self, weight: Kilograms) -> ignorable Text {
  kind = if weight > 1000 { "added" } else { "removed" }
  @tries_change(change_form(kind, (weight - 1000).abs(), Clock.now() - 15s)).text_at("id")
}

test "setting the clock back doesn't count a change twice" {
  weight = each(Kilograms(1300), Kilograms(700))
  with_rig(rig => {
    rig.reports()
    rig.controller.goes_on(20, 1000)
    rig.controller.goes_on(1, weight)
    rig.has_just_changed_to(weight)
    rig.controller.goes_on(4, weight)

    move_clock(-10m)
    expect rig.controller.goes_on(1, weight).int_at("fan_percent") == 100
    rig.controller.goes_on(59, weight)
    expect rig.moisture_and_warnings() == "78.00 []"

    power_loss()
    start([])
    expect rig.moisture_and_warnings() == "78.00 []"
  })
}

type Weight = Int where 300 <= it <= 2_000 and it != 1_000
type Lull = Int where 0 <= it <= 8
type Second = Int where -300 <= it <= 1_200

// After a lull, which may end with a report, the clock is set to this second of the wither.
data Setback { lull: Lull, reports_first: Bool, to: Second }

test "however the clock is set back, recorded leaf isn't moisture, and weighing resumes" (
  weight: Weight,
  is_weighed_first: Bool,
  lull_before_change: Lull,
  setbacks: [Setback; 2],
) {
  set_time_limit(120s)
  with_rig(rig => {
    wait(20m, jumps: 1)
    if is_weighed_first { rig.reports() }
    wait(lull_before_change * 1m)
    rig.has_just_changed_to(Kilograms(weight))
    for setback in setbacks {
      wait(setback.lull * 1m)
      if setback.reports_first { rig.controller.reports(Kilograms(weight)) }
      move_clock(rig.loaded_at + setback.to * 1s - Clock.now())
      expect rig.controller.goes_on(2, Kilograms(weight)).status() == 200
      expect rig.planned().moisture_percent == 78
    }

    wait(1h, jumps: 1)
    rig.controller.reports(Kilograms(weight))
    expect rig.moisture_and_warnings() == "78.00 []"
    expect rig.batch().is_time_near("weighed_at", 0s)
  })
}

test "a weight from before a change's finish is ignored for good, and its report gets warm air" {
  with_rig(rig => {
    rig.reports()
    wait(20m)
    change = rig.has_just_changed_to(1300)
    move_clock(-10m)
    expect rig.controller.reports(1300).json_at("warm_air_kw") == "180.900"
    rig.withdraws(change)
    expect rig.moisture_and_warnings() == "78.00 []"
  })
}

test "a weight that has its own time still counts while the clock is behind" {
  with_rig(rig => {
    wait(20m)
    rig.has_just_changed_to(1300)
    move_clock(-10m)
    rig.controller.reports_for(rig.at(5), 880)
    expect rig.moisture_and_warnings() == "75.00 []"
  })
}
