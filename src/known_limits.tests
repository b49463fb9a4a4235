// Answers that can surprise a user, but that the owner has chosen to keep. README.md lists them
// under Limits.
import server/scenarios
import ./scene { charge_form, last_charge_form, reading_form }
import ./test_rig { with_rig }
import ./units { Percent }

with scenarios

test "with no roller, a batch is paced to take a week, even if that needs warm air" {
  (humidity, status, fan, kilowatts) = each(
    (100, "hurrying", 100, "7.056"),
    (98, "hurrying", 100, "1.267"),
    (80, "holding_back", 20, "0.000"),
  )
  with_rig(rig => {
    expect rig.officer.delete("/rollers/r1").status() == 204
    reply = rig.controller.sends(reading_form(1000, humidity: Percent(humidity)))
    expect reply.int_at("fan_percent") == fan and reply.json_at("warm_air_kw") == kilowatts
    expect rig.planned().status == status and rig.charges().is_empty()
  })
}

test "a scale that's far below the records counts as drying, with no warning" {
  with_rig(rig => {
    rig.controller.begins_with(1000, minutes: 10)
    rig.controller.goes_on(10, 500)
    rig.records("removed", 50, 10, 11)
    expect rig.moisture_and_warnings() == "58.20 []"
  })
}

test "added leaf with a late start counts twice, with no warning" {
  (start, shown) = each((16, "79.17 []"), (10, "78.00 []"))
  with_rig(rig => {
    rig.controller.begins_with(1000, minutes: 10)
    rig.controller.goes_on(15, 1300)
    rig.records("added", 300, start, start + 1)
    expect rig.moisture_and_warnings() == shown
  })
}

test "fresh leaf that seems to go in before a removal counts as partly removed, with no warning" {
  (start, shown) = each((13, "69.82 []"), (9, "66.35 []"))
  with_rig(rig => {
    rig.controller.begins_with(550, minutes: 10)
    rig.controller.goes_on(3, 250)
    rig.controller.goes_on(7, 550)
    rig.records("removed", 300, 10, 12)
    rig.records("added", 300, start, 15, moisture: 78)
    expect rig.moisture_and_warnings() == shown
  })
}

test "a scale that fails by way of a possible weight leaves its batch ready, at that weight" {
  with_rig(rig => {
    rig.controller.begins_with(550)
    rig.controller.goes_on(1, 230)
    rig.controller.goes_on(14, 0)
    expect rig.planned().status == "ready"
    expect rig.moisture_and_warnings() == `4.35 ["impossible_weight","scale_failed"]`

    expect rig.refusal(charge_form("r1", 250, rig.at(15))) == "409 impossible_change"
    expect rig.rolls(last_charge_form("r1", 550)).status() == 200
  })
}

test "fresh leaf in a partly rolled trough is planned for rolling with the rest, with no warning" {
  with_rig(rig => {
    rig.controller.begins_with(550, minutes: 10)
    rig.controller.goes_on(1, 300)
    expect rig.rolls(charge_form("r1", 250, rig.at(10))).status() == 200
    rig.controller.goes_on(9, 300)
    rig.controller.goes_on(5, 800)
    rig.records("added", 500, 20, 21, moisture: 80)

    expect rig.planned().status == "rolling" and rig.moisture_and_warnings() == "72.50 []"
    expect rig.planned().fan_percent == 20 and rig.planned_heat() == 0
    expect rig.charges() == ["800 kg on r1 at 41"]
  })
}

test "a report that's just out of range gets no command, and changes nothing" {
  with_rig(rig => {
    rig.controller.begins_with(880)
    expect rig.controller.reports(-0.2).status() == 400
    expect rig.controller.sends(reading_form(800, humidity: 100.3)).status() == 400
    expect rig.moisture_and_warnings() == "75.00 []" and rig.planned_heat() == 180.9
  })
}
