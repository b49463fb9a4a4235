// Troughs that hold more than a roller takes, through the real server.
import tasks
import server/scenarios
import ./scene {
  change_form, charge_form, free_roller, last_charge_form, Load, read_plan, roll_form, SeenCharge,
  SeenSlot, set_roller, start_shift,
}
import ./test_rig { Rig, to_550_kg, with_rig, with_rollers }
import ./units { Kilograms }

with scenarios

test "a batch is paced for its first charge, which follows all those of the batch before" {
  with_rollers([250], first => {
    start_shift(first.officer, "r1", first.at(720))
    second = first.twin_in("t2")
    for rig in [first, second] { rig.controller.begins_with(1000) }
    expect first.queue() == ["t1 hurrying", "t2 hurrying"]
    expect first.charges()
      == ["183.334 kg on r1 at 720", "183.333 kg on r1 at 750", "183.333 kg on r1 at 780"]
    expect second.charges()
      == ["183.334 kg on r1 at 810", "183.333 kg on r1 at 840", "183.333 kg on r1 at 870"]
    expect 29.7 < first.planned_heat() < 29.9 and 20.5 < second.planned_heat() < 20.7

    line = second.planned()
    SeenCharge { roller, starts_at, ends_at, .. } = line.charges[0]
    expect line.rolling == SeenSlot { roller, starts_at, ends_at }
  })
}

test "a ready batch is shared among the rollers by their capacities" {
  with_rollers([250, 200], rig => {
    rig.controller.begins_with(550)
    expect rig.charges()
      == ["183.334 kg on r1 at 0", "183.333 kg on r2 at 0", "183.333 kg on r1 at 30"]

    set_roller(rig.officer, "r2", none)
    expect rig.charges() == ["250 kg on r1 at 0", "300 kg on r2 at 0"]

    // A tie goes by name, and not by which was added first.
    set_roller(rig.officer, "r0", 50)
    expect rig.charges() == ["50 kg on r0 at 0", "250 kg on r1 at 0", "250 kg on r2 at 0"]
  })
}

test "the weight to be rolled follows the target, and is never more than there is" {
  with_rollers([none], rig => {
    rig.controller.begins_with(520)
    expect rig.charges() == ["520 kg on r1 at 0"]
    expect rig.officer.patch(rig.path(), `{"target_moisture_percent":55}`).status() == 200
    expect rig.charges()[0].starts_with("488.889 kg")
  })
}

test "the plan warns if 100 charges leave leaf over" {
  (capacity, warnings) = each((55, "[]"), (50, `["leaf_unplanned"]`))
  with_rollers([capacity], Load { ..to_550_kg, weight_kg: 10_000 }, rig => {
    rig.controller.begins_with(5500)
    expect rig.charges() == List.filled_by(100, turn => "{capacity} kg on r1 at {30 * turn}")
    expect rig.moisture_and_warnings() == "60.00 {warnings}"
  })
}

test "with a roller alone, the charge is the batch's estimated weight, which has to fit" {
  with_rollers([250], rig => {
    rig.controller.begins_with(250.001)
    expect rig.refusal(roll_form("r1")) == "409 over_capacity"

    rig.controller.goes_on(1, 250)
    expect rig.rolls(roll_form("r1")).json_at("weight_kg") == "250.000"
    expect rig.batch().text_at("stage") == "rolled"
  })
}

test "a last charge empties a trough whose scale has failed, whatever its estimate" {
  with_rollers([250], rig => {
    rig.controller.begins_with(0, minutes: 10)
    expect rig.refusal(roll_form("r1")) == "409 over_capacity"
    expect rig.rolls(last_charge_form("r1", 240)).json_at("weight_kg") == "240.000"
    expect rig.batch().text_at("stage") == "rolled"
  })
}

test "lowering a capacity leaves a charge that's rolling alone" {
  with_rollers([250], first => {
    second = first.twin_in("t2")
    for rig in [first, second] { rig.controller.begins_with(250) }
    expect first.rolls(roll_form("r1")).status() == 200
    set_roller(first.officer, "r1", 200)
    expect second.charges() == ["125 kg on r1 at 30", "125 kg on r1 at 60"]
    expect second.refusal(roll_form("r1")) == "409 roller_busy"

    free_roller(second.worker, "r1")
    expect second.refusal(roll_form("r1")) == "409 over_capacity"
  })
}

// At minute 15, a worker records a charge that the scale has shown since minute 12.
fn Rig.rolls_first_charge(self) {
  @controller.begins_with(550, minutes: 11)
  @controller.goes_on(4, 300)
  reply = @rolls(charge_form("r1", 250, @at(10)))
  expect reply.status() == 200 and reply.json_at("weight_kg") == "250.000"
  expect reply.is_time_near("ends_at", 30m)
}

test "a charge is a removal that names its roller, and isn't taken for moisture" {
  with_rollers([250], rig => {
    rig.rolls_first_charge()
    rig.controller.goes_on(3, 300)
    if each(false, true) {
      scenarios.power_loss()
      scenarios.start([])
    }

    expect rig.queue() == ["t1 rolling"] and rig.moisture_and_warnings() == "60.00 []"
    expect rig.charges() == ["150 kg on r1 at 45", "150 kg on r1 at 75"]

    listed = rig.changes()
    expect listed.int_at("leaf_changes.size") == 1
    expect listed.text_at("leaf_changes.0.kind") == "removed"
    expect listed.json_at("leaf_changes.0.weight_kg") == "250.000"
    expect listed.text_at("leaf_changes.0.roller") == "r1"
    expect listed.is_time_near("leaf_changes.0.started_at", -8m)
    expect listed.is_time_near("leaf_changes.0.finished_at", -3m)
  })
}

test "the rest of a batch waits for a roller that's free and large enough" {
  with_rollers([250], rig => {
    rig.rolls_first_charge()
    rig.controller.goes_on(5, 300)
    expect rig.refusal(roll_form("r1")) == "409 roller_busy"

    rig.controller.goes_on(26, 300)
    for form in [
      roll_form("r1"),
      last_charge_form("r1", 250.001),
      charge_form("r1", 250.001, rig.at(45)),
    ] {
      expect rig.refusal(copy form) == "409 over_capacity"
    }

    expect rig.rolls(last_charge_form("r1", 250)).status() == 200
    expect rig.batch().text_at("stage") == "rolled"
    expect rig.controller.goes_on(1, 0).int_at("fan_percent") == 0
  })
}

test "a roll in none of its forms, or with an impossible removal, changes nothing" {
  with_rollers([none], rig => {
    rig.controller.begins_with(550, minutes: 15)
    for form in [
      roll_form("r1").put("weight_kg", 250),
      roll_form("r1").put("started_at", rig.at(0)),
      roll_form("r1").put("last", true),
      roll_form("r1").put("last", false),
      roll_form("r1").put("weight_kg", 250).put("last", false),
      roll_form("r1").put("started_at", rig.at(0)).put("last", true),
      roll_form("r1").put("started_at", rig.at(0)).put("last", false),
      charge_form("r1", 0, rig.at(10)),
      charge_form("r1", 250, rig.at(-2)),  // That's before the loading.
      charge_form("r1", 250, rig.at(17)),  // That's in the future.
    ] {
      expect rig.refusal(copy form).starts_with("400 ")
    }

    expect rig.refusal(charge_form("r9", 250, rig.at(10))) == "404 not_found"
    expect rig.refusal(charge_form("r1", 550, rig.at(10))) == "409 impossible_change"
    expect rig.rolls(charge_form("r1", 250, rig.at(10))).status() == 200
  })
}

test "last may be false in a charge with a weight and a start, which leaves the rest" {
  with_rollers([none, none], rig => {
    rig.controller.begins_with(550, minutes: 11)
    rig.controller.goes_on(4, 300)
    expect rig.rolls(charge_form("r1", 250, rig.at(10)).put("last", false)).status() == 200
    expect rig.queue() == ["t1 rolling"] and rig.moisture_and_warnings() == "60.00 []"
  })
}

test "a charge with a late start is warned of, as any removal is" {
  with_rollers([250], rig => {
    rig.controller.begins_with(550)
    rig.controller.goes_on(10, 300)
    expect rig.rolls(charge_form("r1", 250, rig.at(9))).status() == 200
    rig.controller.goes_on(3, 300)
    expect rig.planned().warnings.has("leaf_change_mismatch")
  })
}

test "of charges that are taken at once, each roller gets one, and only those leave the trough" {
  with_rollers([250, 250], rig => {
    rig.controller.begins_with(1000)
    statuses = simulate(only: [], () => tasks.map_index(4, i => {
      rig.rolls(charge_form("r{i % 2 + 1}", 250, rig.at(0))).status()
    }))

    expect statuses.sorted() == [200, 200, 409, 409]
    expect rig.batch().json_at("weight_kg") == "500.000"
  })
}

// Runs `scene` at minute 5, when a worker has just taken a charge from the wet batch in t2, though
// the one in t1 is ready.
fn with_charge_out_of_turn(scene: fn(Rig, Rig)) {
  with_rollers([250], ready => {
    wet = ready.twin_in("t2")
    ready.controller.begins_with(550)
    wet.controller.begins_with(1000)
    for _ in 0..5 {
      ready.controller.goes_on(1, 550)
      expect wet.controller.reports(1000).json_at("warm_air_kw") != "0.000"
    }

    expect wet.rolls(charge_form("r1", 250, wet.at(4))).status() == 200
    scene(ready, wet)
  })
}

fn Rig.withdraws_first_change(self) { @withdraws(@changes().text_at("leaf_changes.0.id")) }

test "a partly rolled batch goes first, at its present weight, and is neither hurried nor warmed" {
  with_charge_out_of_turn((ready, wet) => {
    expect wet.queue() == ["t2 rolling", "t1 ready"]
    expect wet.moisture_and_warnings() == "78.00 []"
    expect wet.charges() == ["250 kg on r1 at 35", "250 kg on r1 at 65", "250 kg on r1 at 95"]
    expect ready.charges()[0] == "183.334 kg on r1 at 125"

    expect (wet.ready_at() - Clock.now()).abs() <= 2.5s
    expect wet.planned().fan_percent == 20 and read_plan(wet.worker).warm_air_kw == 0

    reply = wet.controller.goes_on(1, 750)
    expect reply.int_at("fan_percent") == 20 and reply.json_at("warm_air_kw") == "0.000"
  })
}

test "withdrawing its only charge puts a batch back in its place, and doesn't free the roller" {
  with_charge_out_of_turn((ready, wet) => {
    wet.withdraws_first_change()
    expect wet.queue() == ["t1 ready", "t2 hurrying"]
    expect ready.charges()[0] == "183.334 kg on r1 at 35"
    expect wet.planned().charges.map(charge => charge.weight_kg) == [183.334, 183.333, 183.333]
  })
}

test "partly rolled batches go by when their first standing charges were recorded" {
  with_rollers([250], first => {
    second = first.twin_in("t2")
    for rig in [first, second] { rig.controller.begins_with(1000) }
    scenarios.wait(5m)
    first.records("removed", 10, 0, 5)

    // Each has an earlier start than the one before, which counts for nothing.
    for (rig, minute) in [(second, 4), (first, 3), (second, 2)] {
      expect rig.rolls(charge_form("r1", 100, rig.at(minute))).status() == 200
      free_roller(rig.worker, "r1")
    }

    expect first.queue() == ["t2 rolling", "t1 rolling"]
    second.withdraws_first_change()
    expect first.queue() == ["t1 rolling", "t2 rolling"]
  })
}

test "a partly rolled batch isn't planned until it has a reading" {
  with_rollers([250], rig => {
    expect rig.rolls(charge_form("r1", 250, rig.at(0))).status() == 200
    expect rig.queue() == ["t1 awaiting_reading"] and rig.charges().is_empty()
    expect rig.controller.reports(750).int_at("fan_percent") == 20
    expect rig.queue() == ["t1 rolling"] and rig.charges().size == 3
  })
}

type Share = Int where 1 <= it <= 250
type Delay = Int where 0 <= it <= 3

// A charge that's recorded this many minutes after the scale has shown half of it gone, and is
// followed by this many more reports.
data Turn { kilograms: Share, recorded_after: Delay, pause: Delay }

test "however a trough's charges are spaced, the leaf that they take isn't moisture" (
  turns: [Turn; 3],
) {
  set_time_limit(120s)
  with_rollers([250], rig => {
    rig.controller.begins_with(880, minutes: 3)
    var left: Kilograms = 880
    for turn in turns {
      weight = Kilograms(turn.kilograms)
      form = charge_form("r1", weight, Clock.now())
      rig.controller.goes_on(1, left - weight.div(2, :half_even))
      left -= weight
      for _ in 0..turn.recorded_after { rig.controller.goes_on(1, left) }
      expect rig.rolls(form).status() == 200
      free_roller(rig.worker, "r1")
      for _ in 0..turn.pause { rig.controller.goes_on(1, left) }
      expect rig.moisture_and_warnings() == "75.00 []"
    }

    rig.controller.goes_on(3, left)
    expect rig.moisture_and_warnings() == "75.00 []"
    expect rig.batch().json_at("weight_kg") == "{left}"
  })
}

// It's minute 16, and workers have been lifting out 550 kg at 60% since minute 10.
fn Rig.lifts_everything(self) {
  @controller.begins_with(550, minutes: 10)
  @controller.shows([440, 330, 220, 110, 0, 0])
}

test "the lifting of a last charge with a start isn't drying, whatever the charge weighs" {
  weight = each(Kilograms(550), Kilograms(530), Kilograms(600))
  with_rollers([none, none], rig => {
    rig.lifts_everything()
    reply = rig.rolls(last_charge_form("r1", weight, rig.at(10)))
    expect reply.status() == 200 and reply.json_at("weight_kg") == "{weight}"
    expect rig.worker.get("/equipment").is_time_near("rollers.0.free_at", 30m)
    expect rig.outcome() == "rolled at 60.00% and 550 kg" and rig.change_count() == 0

    before = rig.snapshot()
    scenarios.power_loss()
    scenarios.start([])
    expect rig.snapshot() == before
    expect rig.controller.goes_on(1, 0).int_at("fan_percent") == 0
  })
}

test "a rolled batch keeps its last weight from over two minutes before the start" {
  (start, outcome, weighed) =
    each((10.5m, "rolled at 60.00% and 550 kg", 8m), (7.5m, "rolled at 60.71% and 560 kg", 5m))
  with_rollers([none, none], rig => {
    rig.controller.begins_with(560)
    rig.controller.shows([560, 560, 560, 560, 560, 550, 550, 550, 500, 500, 500, 500])
    expect rig.rolls(last_charge_form("r1", 550, rig.loaded_at + start)).status() == 200
    expect rig.outcome() == outcome
    expect rig.batch().is_time_near("weighed_at", weighed - 12m)
  })
}

test "the drying between a first charge and the last still counts" {
  with_rollers([none, none], rig => {
    rig.rolls_first_charge()
    rig.controller.goes_on(14, 300)
    rig.controller.goes_on(16, 290)
    rig.controller.shows([200, 130, 0, 0])
    expect rig.rolls(last_charge_form("r1", 290, rig.at(45))).status() == 200
    expect rig.outcome() == "rolled at 58.62% and 290 kg" and rig.change_count() == 1
  })
}

test "a charge that was lifted along with the last still counts" {
  with_rollers([none, none], rig => {
    rig.controller.begins_with(550, minutes: 10)
    rig.controller.shows([400, 300])
    expect rig.rolls(charge_form("r1", 250, rig.at(10))).status() == 200
    rig.controller.shows([300, 300, 200, 0, 0])
    expect rig.rolls(last_charge_form("r2", 300, rig.at(10))).status() == 200
    expect rig.outcome() == "rolled at 60.00% and 300 kg"
  })
}

test "a trough that's emptied with no start keeps the estimate that it had" {
  (action, body, stage) = each(
    ("roll", `{"roller":"r1","weight_kg":550,"last":true}`, "rolled"),
    ("roll", `{"roller":"r1"}`, "rolled"),
    ("discard", "", "discarded"),
  )
  with_rollers([none, none], rig => {
    rig.lifts_everything()
    expect rig.officer.post("{rig.path()}/{action}", body).status() == 200
    expect rig.outcome() == "{stage} at 33.33% and 330 kg"
  })
}

test "a last charge's start is checked like any other's, and a refusal changes nothing" {
  with_rollers([250], rig => {
    rig.lifts_everything()
    for (form, refusal) in [
      (roll_form("r1").put("started_at", rig.at(10)).put("last", true), "400 bad_request"),
      (last_charge_form("r1", 550, rig.at(20)), "400 future_time"),
      (last_charge_form("r9", 550, rig.at(20)), "400 future_time"),
      (last_charge_form("r1", 550, rig.at(-5)), "400 bad_request"),
      (last_charge_form("r9", 550, rig.at(10)), "404 not_found"),
      (last_charge_form("r1", 550, rig.at(10)), "409 over_capacity"),
    ] {
      expect rig.refusal(copy form) == refusal
    }

    expect rig.outcome() == "withering at 33.33% and 330 kg"
    expect rig.rolls(last_charge_form("r1", 250, rig.at(10))).status() == 200
    expect rig.outcome() == "rolled at 60.00% and 550 kg"
    expect rig.refusal(last_charge_form("r1", 550, rig.at(20))) == "409 batch_unloaded"
  })
}

test "a last charge is refused if a leaf change needs the weights that it would ignore" {
  with_rollers([250], rig => {
    rig.controller.begins_with(300)
    rig.controller.goes_on(15, 550)
    expect rig.tries_change(change_form("removed", 400, rig.at(10))).status() == 201

    expect rig.refusal(last_charge_form("r1", 251, rig.loaded_at + 2.5m)) == "409 over_capacity"
    expect rig.refusal(last_charge_form("r1", 150, rig.loaded_at + 2.5m)) == "409 impossible_change"
    expect rig.rolls(last_charge_form("r1", 150, rig.at(10))).status() == 200
    expect rig.outcome() == "rolled at 60.00% and 150 kg"
  })
}

test "a batch that's lifted from before its first reading keeps the figures of its loading" {
  with_rollers([none, none], rig => {
    rig.lifts_everything()
    expect rig.rolls(last_charge_form("r1", 550, rig.at(1))).status() == 200
    expect rig.outcome() == "rolled at 78.00% and 1000 kg"
    expect rig.batch().json_at("weighed_at") == "null"
  })
}

test "of last charges that are recorded at once, one counts, whatever the scale reports meanwhile" {
  with_rollers([none, none], rig => {
    rig.lifts_everything()
    statuses = simulate(only: [], () => tasks.map_index(3, i => {
      if i == 0 { return rig.controller.reports(400).status() }
      rig.rolls(last_charge_form("r{i}", 550, rig.at(10))).status()
    }))

    expect statuses[0] == 200 and statuses[1..].sorted() == [200, 409]
    expect rig.outcome() == "rolled at 60.00% and 550 kg"
  })
}

type Minute = Int where 3 <= it <= 20
type Basket = Int where 1 <= it <= 20
type Shown = Int where 0 <= it <= 1_000
type Work = adds | adds_wet | removes | rolls

// Leaf that workers began to move at this minute.
data Errand { work: Work, kilograms: Basket, minute: Minute }

fn Rig.does(self, errand: Errand) {
  (weight, minute) = (Kilograms(errand.kilograms), errand.minute)
  match errand.work {
    :adds => @records("added", weight, minute, minute)
    :adds_wet => @records("added", weight, minute, minute, moisture: 85)
    :removes => @records("removed", weight, minute, minute)
    :rolls => {
      expect @rolls(charge_form("r2", weight, @at(minute))).status() == 200
      free_roller(@worker, "r2")
    }
  }
}

// The twin has the same history, but its scale stops reporting two minutes before the start.
test "whatever the scale shows of a last charge, the batch keeps its unlifted twin's figures" (
  start: Minute,
  loss_per_minute: Basket,
  errands: [Errand?; 2],
  shown_meanwhile: [Shown; 4],
  charge: Share,
) {
  set_time_limit(120s)
  with_rollers([none, none], rig => {
    twin = Rig { ..rig.twin_in("t2"), loaded_at: rig.loaded_at }  // So their minutes are the same.
    scenarios.wait(30m)
    cutoff = rig.at(start - 2)
    for turn, shown in shown_meanwhile {
      expect rig.controller.reports_for(cutoff + turn * 3m, Kilograms(shown)).status() == 200
    }

    for either in [rig, twin] {
      expect either.controller.reports_for(rig.loaded_at + 10s, 1000).status() == 200
      for minute in 1..=start - 2 {
        weight = Kilograms(1000 - minute * loss_per_minute)
        expect either.controller.reports_for(rig.at(minute) - 1ms, weight).status() == 200
      }

      for errand in errands { either.does(errand else continue) }
    }

    expect rig.rolls(last_charge_form("r1", Kilograms(charge), rig.at(start))).status() == 200
    (kept, unlifted) = (rig.batch(), twin.batch())
    for figure in ["weight_kg", "weighed_at", "moisture_percent", "drying_percent_per_hour"] {
      expect kept.json_at(figure) == unlifted.json_at(figure)
    }

    expect rig.change_count() == twin.change_count()
  })
}

test "a batch is still paced for a roller's shift once the roller is given a capacity" {
  with_rig(to_550_kg, rig => {
    start_shift(rig.officer, "r1", rig.at(720))
    for body in [`{"capacity_kg":250}`, `{}`] {
      roller = rig.officer.put("/rollers/r1", body)
      expect roller.is_time_near("free_at", 12h) and roller.json_at("capacity_kg") == "250.000"
    }

    expect (rig.reports() - 29.8).abs() < 0.1

    freed = rig.officer.put("/rollers/r1", `{"available_from":null}`)
    expect freed.is_time_near("free_at", 0s) and freed.json_at("capacity_kg") == "250.000"
    expect rig.controller.goes_on(1, 1000).json_at("warm_air_kw") == "180.900"
  })
}

test "a batch's charges are even, and are the same after a restart" {
  with_rollers([250, 250], rig => {
    rig.controller.begins_with(550)
    even: List<Text> = ["183.334 kg on r1 at 0", "183.333 kg on r2 at 0", "183.333 kg on r1 at 30"]
    expect rig.charges() == even

    scenarios.power_loss()
    scenarios.start([])
    expect rig.charges() == even
  })
}

test "a gram too many takes another charge, and leftover grams go to the first charges" {
  with_rollers([250, 250], rig => {
    rig.controller.begins_with(500)
    expect rig.charges() == ["250 kg on r1 at 0", "250 kg on r2 at 0"]

    rig.controller.shows([500.001])
    expect rig.charges()
      == ["166.667 kg on r1 at 1", "166.667 kg on r2 at 1", "166.667 kg on r1 at 31"]

    rig.controller.shows([500.003])
    expect rig.charges()
      == ["166.668 kg on r1 at 2", "166.668 kg on r2 at 2", "166.667 kg on r1 at 32"]
  })
}

test "a batch that fits one roller isn't spread to another that's idle" {
  with_rollers([250, 250], Load { ..to_550_kg, weight_kg: 400 }, rig => {
    rig.controller.begins_with(220)
    expect rig.charges() == ["220 kg on r1 at 0"]
  })
}

test "each batch is evened by itself, and keeps its times and its warm air" {
  with_rollers([250], first => {
    start_shift(first.officer, "r1", first.at(720))
    second = Rig(first.officer, first.worker, Load { ..to_550_kg, trough: "t2", weight_kg: 600 })
    first.controller.begins_with(1000)
    second.controller.begins_with(600)
    expect first.queue() == ["t1 hurrying", "t2 hurrying"]
    expect first.charges()
      == ["183.334 kg on r1 at 720", "183.333 kg on r1 at 750", "183.333 kg on r1 at 780"]
    expect second.charges() == ["165 kg on r1 at 810", "165 kg on r1 at 840"]
    expect 29.7 < first.planned_heat() < 29.9 and 20.5 < second.planned_heat() < 20.7
  })
}

test "a roller that takes any weight gets an even share, or everything if it's first" {
  with_rollers([400, none], rig => {
    rig.controller.begins_with(550)
    expect rig.charges() == ["275 kg on r1 at 0", "275 kg on r2 at 0"]

    set_roller(rig.officer, "r1", none)
    set_roller(rig.officer, "r2", 400)
    expect rig.charges() == ["550 kg on r1 at 0"]
  })
}

test "a worker may roll more or less than was planned, and what's left is evened" {
  (rolled, share) = each((Kilograms(200), 175), (Kilograms(50), 250))
  with_rollers([250, 250], rig => {
    rig.controller.begins_with(550, minutes: 11)
    rig.controller.goes_on(4, 550 - rolled)
    reply = rig.rolls(charge_form("r1", rolled, rig.at(10)))
    expect reply.status() == 200 and reply.json_at("weight_kg") == "{rolled}"

    listed = rig.changes()
    expect listed.json_at("leaf_changes.0.weight_kg") == "{rolled}"
    expect rig.queue() == ["t1 rolling"] and rig.moisture_and_warnings() == "60.00 []"
    expect rig.charges() == ["{share} kg on r2 at 15", "{share} kg on r1 at 45"]
  })
}

test "a wet batch's charges share what it will weigh at its target" {
  with_rollers([400, 400], Load {}, rig => {
    rig.controller.begins_with(990)
    line = rig.planned()
    expect line.charges.map(charge => charge.roller) == ["r1", "r2"]
    for charge in line.charges {
      expect charge.weight_kg == 261.905 and line.ready_at == charge.starts_at
    }
  })
}
