// How the plan splits a batch into charges, and paces it for the first.
import server/scenarios
import ./scene { Load, SeenCharge, SeenSlot, set_roller, start_shift }
import ./test_rig { to_550_kg, with_rig, with_rollers }

with scenarios

test "a batch is paced for its first charge, which follows all those of the batch before" {
  with_rollers([250], first => {
    start_shift(first.officer, "r1", first.at(720))
    second = first.twin_in("t2")
    for rig in [first, second] { rig.controller.begins_with(1000) }
    expect first.queue() == ["t1 hurrying", "t2 hurrying"]
    expect first.charges()
      == ["183.334 kg on r1 at 720", "183.333 kg on r1 at 750", "183.333 kg on r1 at 780"]
    expect second.charges()
      == ["183.334 kg on r1 at 810", "183.333 kg on r1 at 840", "183.333 kg on r1 at 870"]
    expect 29.7 < first.planned_heat() < 29.9 and 20.5 < second.planned_heat() < 20.7

    line = second.planned()
    SeenCharge { roller, starts_at, ends_at, .. } = line.charges[0]
    expect line.rolling == SeenSlot { roller, starts_at, ends_at }
  })
}

test "a batch is still paced for a roller's shift once the roller is given a capacity" {
  with_rig(to_550_kg, rig => {
    start_shift(rig.officer, "r1", rig.at(720))
    for body in [`{"capacity_kg":250}`, `{}`] {
      roller = rig.officer.put("/rollers/r1", body)
      expect roller.is_time_near("free_at", 12h) and roller.json_at("capacity_kg") == "250.000"
    }

    expect (rig.reports() - 29.8).abs() < 0.1

    freed = rig.officer.put("/rollers/r1", `{"available_from":null}`)
    expect freed.is_time_near("free_at", 0s) and freed.json_at("capacity_kg") == "250.000"
    expect rig.controller.goes_on(1, 1000).json_at("warm_air_kw") == "180.900"
  })
}

test "a ready batch is shared among the rollers by their capacities" {
  with_rollers([250, 200], rig => {
    rig.controller.begins_with(550)
    expect rig.charges()
      == ["183.334 kg on r1 at 0", "183.333 kg on r2 at 0", "183.333 kg on r1 at 30"]

    set_roller(rig.officer, "r2", none)
    expect rig.charges() == ["250 kg on r1 at 0", "300 kg on r2 at 0"]

    // A tie goes by name, and not by which was added first.
    set_roller(rig.officer, "r0", 50)
    expect rig.charges() == ["50 kg on r0 at 0", "250 kg on r1 at 0", "250 kg on r2 at 0"]
  })
}

test "a batch that fits one roller isn't shared with another that's idle" {
  with_rollers([250, 250], Load { ..to_550_kg, weight_kg: 400 }, rig => {
    rig.controller.begins_with(220)
    expect rig.charges() == ["220 kg on r1 at 0"]
  })
}

test "the weight to be rolled follows the target, and is never more than there is" {
  with_rollers([none], rig => {
    rig.controller.begins_with(520)
    expect rig.charges() == ["520 kg on r1 at 0"]
    expect rig.officer.patch(rig.path(), `{"target_moisture_percent":55}`).status() == 200
    expect rig.charges()[0].starts_with("488.889 kg")
  })
}

test "a wet batch's charges share what it will weigh at its target" {
  with_rollers([400, 400], Load {}, rig => {
    rig.controller.begins_with(990)
    line = rig.planned()
    expect line.charges.map(charge => charge.roller) == ["r1", "r2"]
    for charge in line.charges {
      expect charge.weight_kg == 261.905 and line.ready_at == charge.starts_at
    }
  })
}

test "the plan warns if 100 charges leave leaf over" {
  (capacity, warnings) = each((55, "[]"), (50, `["leaf_unplanned"]`))
  with_rollers([capacity], Load { ..to_550_kg, weight_kg: 10_000 }, rig => {
    rig.controller.begins_with(5500)
    expect rig.charges() == List.filled_by(100, turn => "{capacity} kg on r1 at {30 * turn}")
    expect rig.moisture_and_warnings() == "60.00 {warnings}"
  })
}
