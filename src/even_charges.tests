// How the plan shares a batch's weight among its charges.
import server/scenarios { power_loss }
import ./scene { charge_form, Load, set_roller, start_shift }
import ./test_rig { Rig, to_550_kg, with_rollers }
import ./units { Kilograms }

with scenarios

test "a batch's charges are even, and are the same after a restart" {
  with_rollers([250, 250], rig => {
    rig.controller.begins_with(550)
    even: List<Text> = ["183.334 kg on r1 at 0", "183.333 kg on r2 at 0", "183.333 kg on r1 at 30"]
    expect rig.charges() == even

    power_loss()
    scenarios.start([])
    expect rig.charges() == even
  })
}

test "a gram too many takes another charge, and leftover grams go to the first charges" {
  with_rollers([250, 250], rig => {
    rig.controller.begins_with(500)
    expect rig.charges() == ["250 kg on r1 at 0", "250 kg on r2 at 0"]

    rig.controller.shows([500.001])
    expect rig.charges()
      == ["166.667 kg on r1 at 1", "166.667 kg on r2 at 1", "166.667 kg on r1 at 31"]

    rig.controller.shows([500.003])
    expect rig.charges()
      == ["166.668 kg on r1 at 2", "166.668 kg on r2 at 2", "166.667 kg on r1 at 32"]
  })
}

test "a roller that takes any weight gets an even share, or everything if it's first" {
  with_rollers([400, none], rig => {
    rig.controller.begins_with(550)
    expect rig.charges() == ["275 kg on r1 at 0", "275 kg on r2 at 0"]

    set_roller(rig.officer, "r1", none)
    set_roller(rig.officer, "r2", 400)
    expect rig.charges() == ["550 kg on r1 at 0"]
  })
}

test "each batch is evened by itself, and keeps its times and its warm air" {
  with_rollers([250], first => {
    start_shift(first.officer, "r1", first.at(720))
    second = Rig(first.officer, first.worker, Load { ..to_550_kg, trough: "t2", weight_kg: 600 })
    first.controller.begins_with(1000)
    second.controller.begins_with(600)
    expect first.queue() == ["t1 hurrying", "t2 hurrying"]
    expect first.charges()
      == ["183.334 kg on r1 at 720", "183.333 kg on r1 at 750", "183.333 kg on r1 at 780"]
    expect second.charges() == ["165 kg on r1 at 810", "165 kg on r1 at 840"]
    expect 29.7 < first.planned_heat() < 29.9 and 20.5 < second.planned_heat() < 20.7
  })
}

test "a worker may roll more or less than was planned, and what's left is evened" {
  (rolled, share) = each((Kilograms(200), 175), (Kilograms(50), 250))
  with_rollers([250, 250], rig => {
    rig.controller.begins_with(550, minutes: 11)
    rig.controller.goes_on(4, 550 - rolled)
    reply = rig.rolls(charge_form("r1", rolled, rig.at(10)))
    expect reply.status() == 200 and reply.json_at("weight_kg") == "{rolled}"

    listed = rig.changes()
    expect listed.json_at("leaf_changes.0.weight_kg") == "{rolled}"
    expect rig.queue() == ["t1 rolling"] and rig.moisture_and_warnings() == "60.00 []"
    expect rig.charges() == ["{share} kg on r2 at 15", "{share} kg on r1 at 45"]
  })
}
