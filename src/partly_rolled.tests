// Charges that leave some of their batch in its trough.
import tasks
import server/scenarios { power_loss, wait }
import ./scene { charge_form, free_roller, last_charge_form, read_plan, roll_form }
import ./test_rig { Rig, with_rollers }
import ./units { Kilograms }

with scenarios

// At minute 15, a worker records a charge that the scale has shown since minute 12.
fn Rig.rolls_first_charge(self) {
  @controller.begins_with(550, minutes: 11)
  @controller.goes_on(4, 300)
  reply = @rolls(charge_form("r1", 250, @at(10)))
  expect reply.status() == 200 and reply.json_at("weight_kg") == "250.000"
  expect reply.is_time_near("ends_at", 30m)
}

// Runs `scene` at minute 5, when a worker has just taken a charge from the wet batch in t2, though
// the one in t1 is ready.
fn with_charge_out_of_turn(scene: fn(Rig, Rig)) {
  with_rollers([250], ready => {
    wet = ready.twin_in("t2")
    ready.controller.begins_with(550)
    wet.controller.begins_with(1000)
    for _ in 0..5 {
      ready.controller.goes_on(1, 550)
      expect wet.controller.reports(1000).json_at("warm_air_kw") != "0.000"
    }

    expect wet.rolls(charge_form("r1", 250, wet.at(4))).status() == 200
    scene(ready, wet)
  })
}

fn Rig.withdraws_first_change(self) { @withdraws(@changes().text_at("leaf_changes.0.id")) }

test "a charge is a removal that names its roller, and isn't taken for moisture" {
  with_rollers([250], rig => {
    rig.rolls_first_charge()
    rig.controller.goes_on(3, 300)
    if each(false, true) {
      power_loss()
      scenarios.start([])
    }

    expect rig.queue() == ["t1 rolling"] and rig.moisture_and_warnings() == "60.00 []"
    expect rig.charges() == ["150 kg on r1 at 45", "150 kg on r1 at 75"]

    listed = rig.changes()
    expect listed.int_at("leaf_changes.size") == 1
    expect listed.text_at("leaf_changes.0.kind") == "removed"
    expect listed.json_at("leaf_changes.0.weight_kg") == "250.000"
    expect listed.text_at("leaf_changes.0.roller") == "r1"
    expect listed.is_time_near("leaf_changes.0.started_at", -8m)
    expect listed.is_time_near("leaf_changes.0.finished_at", -3m)
  })
}

test "last may be false in a charge with a weight and a start, which leaves the rest" {
  with_rollers([none, none], rig => {
    rig.controller.begins_with(550, minutes: 11)
    rig.controller.goes_on(4, 300)
    expect rig.rolls(charge_form("r1", 250, rig.at(10)).put("last", false)).status() == 200
    expect rig.queue() == ["t1 rolling"] and rig.moisture_and_warnings() == "60.00 []"
  })
}

test "the rest of a batch waits for a roller that's free and large enough" {
  with_rollers([250], rig => {
    rig.rolls_first_charge()
    rig.controller.goes_on(5, 300)
    expect rig.refusal(roll_form("r1")) == "409 roller_busy"

    rig.controller.goes_on(26, 300)
    for form in [
      roll_form("r1"),
      last_charge_form("r1", 250.001),
      charge_form("r1", 250.001, rig.at(45)),
    ] {
      expect rig.refusal(copy form) == "409 over_capacity"
    }

    expect rig.rolls(last_charge_form("r1", 250)).status() == 200
    expect rig.batch().text_at("stage") == "rolled"
    expect rig.controller.goes_on(1, 0).int_at("fan_percent") == 0
  })
}

test "a charge with a late start is warned of, as any removal is" {
  with_rollers([250], rig => {
    rig.controller.begins_with(550)
    rig.controller.goes_on(10, 300)
    expect rig.rolls(charge_form("r1", 250, rig.at(9))).status() == 200
    rig.controller.goes_on(3, 300)
    expect rig.planned().warnings.has("leaf_change_mismatch")
  })
}

test "of charges that are taken at once, each roller gets one, and only those leave the trough" {
  with_rollers([250, 250], rig => {
    rig.controller.begins_with(1000)
    statuses = simulate(only: [], () => tasks.map_index(4, i => {
      rig.rolls(charge_form("r{i % 2 + 1}", 250, rig.at(0))).status()
    }))

    expect statuses.sorted() == [200, 200, 409, 409]
    expect rig.batch().json_at("weight_kg") == "500.000"
  })
}

test "a partly rolled batch goes first, at its present weight, and is neither hurried nor warmed" {
  with_charge_out_of_turn((ready, wet) => {
    expect wet.queue() == ["t2 rolling", "t1 ready"]
    expect wet.moisture_and_warnings() == "78.00 []"
    expect wet.charges() == ["250 kg on r1 at 35", "250 kg on r1 at 65", "250 kg on r1 at 95"]
    expect ready.charges()[0] == "183.334 kg on r1 at 125"

    expect (wet.ready_at() - Clock.now()).abs() <= 2.5s
    expect wet.planned().fan_percent == 20 and read_plan(wet.worker).warm_air_kw == 0

    reply = wet.controller.goes_on(1, 750)
    expect reply.int_at("fan_percent") == 20 and reply.json_at("warm_air_kw") == "0.000"
  })
}

test "withdrawing its only charge puts a batch back in its place, and doesn't free the roller" {
  with_charge_out_of_turn((ready, wet) => {
    wet.withdraws_first_change()
    expect wet.queue() == ["t1 ready", "t2 hurrying"]
    expect ready.charges()[0] == "183.334 kg on r1 at 35"
    expect wet.planned().charges.map(charge => charge.weight_kg) == [183.334, 183.333, 183.333]
  })
}

test "partly rolled batches go by when their first standing charges were recorded" {
  with_rollers([250], first => {
    second = first.twin_in("t2")
    for rig in [first, second] { rig.controller.begins_with(1000) }
    wait(5m)
    first.records("removed", 10, 0, 5)

    // Each has an earlier start than the one before, which counts for nothing.
    for (rig, minute) in [(second, 4), (first, 3), (second, 2)] {
      expect rig.rolls(charge_form("r1", 100, rig.at(minute))).status() == 200
      free_roller(rig.worker, "r1")
    }

    expect first.queue() == ["t2 rolling", "t1 rolling"]
    second.withdraws_first_change()
    expect first.queue() == ["t1 rolling", "t2 rolling"]
  })
}

test "a partly rolled batch isn't planned until it has a reading" {
  with_rollers([250], rig => {
    expect rig.rolls(charge_form("r1", 250, rig.at(0))).status() == 200
    expect rig.queue() == ["t1 awaiting_reading"] and rig.charges().is_empty()
    expect rig.controller.reports(750).int_at("fan_percent") == 20
    expect rig.queue() == ["t1 rolling"] and rig.charges().size == 3
  })
}

type Share = Int where 1 <= it <= 250
type Delay = Int where 0 <= it <= 3

// A charge that's recorded this many minutes after the scale has shown half of it gone, and is
// followed by this many more reports.
data Turn { kilograms: Share, recorded_after: Delay, pause: Delay }

test "however a trough's charges are spaced, the leaf that they take isn't moisture" (
  turns: [Turn; 3],
) {
  set_time_limit(120s)
  with_rollers([250], rig => {
    rig.controller.begins_with(880, minutes: 3)
    var left: Kilograms = 880
    for turn in turns {
      weight = Kilograms(turn.kilograms)
      form = charge_form("r1", weight, Clock.now())
      rig.controller.goes_on(1, left - weight.div(2, :half_even))
      left -= weight
      for _ in 0..turn.recorded_after { rig.controller.goes_on(1, left) }
      expect rig.rolls(form).status() == 200
      free_roller(rig.worker, "r1")
      for _ in 0..turn.pause { rig.controller.goes_on(1, left) }
      expect rig.moisture_and_warnings() == "75.00 []"
    }

    rig.controller.goes_on(3, left)
    expect rig.moisture_and_warnings() == "75.00 []"
    expect rig.batch().json_at("weight_kg") == "{left}"
  })
}
