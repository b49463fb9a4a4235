// Which rolls a roller takes, and which are refused.
import tasks
import server/scenarios { wait }
import ./scene { charge_form, free_roller, roll_form, set_roller, start_shift }
import ./test_rig { with_rig, with_rollers }

with scenarios

test "a batch that's being rolled keeps its roller, in the plan too" {
  with_rig(first => {
    second = first.twin_in("t2")
    second.controller.begins_with(520)
    expect first.rolls(roll_form("r1")).is_time_near("ends_at", 30m)
    expect first.batch().text_at("stage") == "rolled"

    start_shift(first.officer, "r1", Clock.now() - 1h)
    expect first.officer.delete("/rollers/r1").text_at("error") == "roller_busy"
    expect second.refusal(roll_form("r1")) == "409 roller_busy"
    expect second.planned().rolling is some(slot) and (slot.starts_at - second.at(30)).abs() <= 2.5s

    wait(30m)
    expect second.rolls(roll_form("r1")).status() == 200
  })
}

test "a worker can free a roller that's done early, but not start its shift" {
  with_rig(rig => {
    for early in [rig.twin_in("t2"), rig.twin_in("t3")] {
      expect early.rolls(roll_form("r1")).status() == 200
      free_roller(rig.worker, "r1")
    }

    // A trough that has been rolled takes another batch.
    late = rig.twin_in("t2")
    start_shift(rig.officer, "r1", Clock.now() + 1h)
    free_roller(rig.worker, "r1")
    expect late.refusal(roll_form("r1")) == "409 roller_busy"
  })
}

test "when two batches go to one roller at once, only one gets it" {
  with_rig(first => {
    rigs = [first, first.twin_in("t2")]
    statuses =
      simulate(only: [], () => tasks.map_index(2, i => rigs[i].rolls(roll_form("r1")).status()))
    expect statuses.sorted() == [200, 409]
  })
}

test "with a roller alone, the charge is the batch's estimated weight, which has to fit" {
  with_rollers([250], rig => {
    rig.controller.begins_with(250.001)
    expect rig.refusal(roll_form("r1")) == "409 over_capacity"

    rig.controller.goes_on(1, 250)
    expect rig.rolls(roll_form("r1")).json_at("weight_kg") == "250.000"
    expect rig.batch().text_at("stage") == "rolled"
  })
}

test "lowering a capacity leaves a charge that's rolling alone" {
  with_rollers([250], first => {
    second = first.twin_in("t2")
    for rig in [first, second] { rig.controller.begins_with(250) }
    expect first.rolls(roll_form("r1")).status() == 200
    set_roller(first.officer, "r1", 200)
    expect second.charges() == ["125 kg on r1 at 30", "125 kg on r1 at 60"]
    expect second.refusal(roll_form("r1")) == "409 roller_busy"

    free_roller(second.worker, "r1")
    expect second.refusal(roll_form("r1")) == "409 over_capacity"
  })
}

test "a roll in none of its forms, or with an impossible removal, changes nothing" {
  with_rollers([none], rig => {
    rig.controller.begins_with(550, minutes: 15)
    for form in [
      roll_form("r1").put("weight_kg", 250),
      roll_form("r1").put("started_at", rig.at(0)),
      roll_form("r1").put("last", true),
      roll_form("r1").put("last", false),
      roll_form("r1").put("weight_kg", 250).put("last", false),
      roll_form("r1").put("started_at", rig.at(0)).put("last", true),
      roll_form("r1").put("started_at", rig.at(0)).put("last", false),
      charge_form("r1", 0, rig.at(10)),
      charge_form("r1", 250, rig.at(-2)),  // That's before the loading.
      charge_form("r1", 250, rig.at(17)),  // That's in the future.
    ] {
      expect rig.refusal(copy form).starts_with("400 ")
    }

    expect rig.refusal(charge_form("r9", 250, rig.at(10))) == "404 not_found"
    expect rig.refusal(charge_form("r1", 550, rig.at(10))) == "409 impossible_change"
    expect rig.rolls(charge_form("r1", 250, rig.at(10))).status() == 200
  })
}
