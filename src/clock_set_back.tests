// Reports that come while the server's clock is behind what it has already recorded.
import server/scenarios { move_clock, power_loss, start, wait }
import ./scene { change_form, moisture_and_warnings }
import ./test_rig { Rig, with_rig }
import ./units { Kilograms }

with scenarios

// Records the change from 1,000 kg to `weight`, which took the last 15 seconds. Returns its path.
fn Rig.has_just_changed_to(self, weight: Kilograms) -> ignorable Text {
  kind = if weight > 1000 { "added" } else { "removed" }
  form = change_form(kind, (weight - 1000).abs(), Clock.now() - 15s).finish()
  "{@batch}/leaf-changes/{@worker.post("{@batch}/leaf-changes", form).text_at("id")}"
}

test "setting the clock back doesn't count a change twice" {
  weight = each(Kilograms(1300), Kilograms(700))
  with_rig(rig => {
    rig.reports()
    _ = rig.controller.goes_on(20, 1000)
    _ = rig.controller.goes_on(1, weight)
    rig.has_just_changed_to(weight)
    _ = rig.controller.goes_on(4, weight)

    move_clock(-10m)
    expect rig.controller.goes_on(1, weight).int_at("fan_percent") == 100
    _ = rig.controller.goes_on(59, weight)
    expect moisture_and_warnings(rig.worker) == "78.00 []"

    power_loss()
    start([])
    expect moisture_and_warnings(rig.worker) == "78.00 []"
  })
}
