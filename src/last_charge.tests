// Emptying a trough, and what the scale shows while its leaf is lifted out.
import tasks
import server/scenarios { power_loss, wait }
import ./scene { change_form, charge_form, free_roller, last_charge_form, roll_form }
import ./test_rig { Rig, with_rollers }
import ./units { Kilograms }

with scenarios

// It's minute 16, and workers have been lifting out 550 kg at 60% since minute 10.
fn Rig.lifts_everything(self) {
  @controller.begins_with(550, minutes: 10)
  @controller.shows([440, 330, 220, 110, 0, 0])
}

test "the lifting of a last charge with a start isn't drying, whatever the charge weighs" {
  weight = each(Kilograms(550), Kilograms(530), Kilograms(600))
  with_rollers([none, none], rig => {
    rig.lifts_everything()
    reply = rig.rolls(last_charge_form("r1", weight, rig.at(10)))
    expect reply.status() == 200 and reply.json_at("weight_kg") == "{weight}"
    expect rig.worker.get("/equipment").is_time_near("rollers.0.free_at", 30m)
    expect rig.outcome() == "rolled at 60.00% and 550 kg" and rig.change_count() == 0

    before = rig.snapshot()
    power_loss()
    scenarios.start([])
    expect rig.snapshot() == before
    expect rig.controller.goes_on(1, 0).int_at("fan_percent") == 0
  })
}

test "a rolled batch keeps its last weight from over two minutes before the start" {
  (start, outcome, weighed) =
    each((10.5m, "rolled at 60.00% and 550 kg", 8m), (7.5m, "rolled at 60.71% and 560 kg", 5m))
  with_rollers([none, none], rig => {
    rig.controller.begins_with(560)
    rig.controller.shows([560, 560, 560, 560, 560, 550, 550, 550, 500, 500, 500, 500])
    expect rig.rolls(last_charge_form("r1", 550, rig.loaded_at + start)).status() == 200
    expect rig.outcome() == outcome
    expect rig.batch().is_time_near("weighed_at", weighed - 12m)
  })
}

test "a batch that's lifted from before its first reading keeps the figures of its loading" {
  with_rollers([none, none], rig => {
    rig.lifts_everything()
    expect rig.rolls(last_charge_form("r1", 550, rig.at(1))).status() == 200
    expect rig.outcome() == "rolled at 78.00% and 1000 kg"
    expect rig.batch().json_at("weighed_at") == "null"
  })
}

test "the drying between a first charge and the last still counts" {
  with_rollers([none, none], rig => {
    rig.controller.begins_with(550, minutes: 11)
    rig.controller.goes_on(4, 300)
    expect rig.rolls(charge_form("r1", 250, rig.at(10))).status() == 200
    rig.controller.goes_on(14, 300)
    rig.controller.goes_on(16, 290)
    rig.controller.shows([200, 130, 0, 0])
    expect rig.rolls(last_charge_form("r1", 290, rig.at(45))).status() == 200
    expect rig.outcome() == "rolled at 58.62% and 290 kg" and rig.change_count() == 1
  })
}

test "a charge that was lifted along with the last still counts" {
  with_rollers([none, none], rig => {
    rig.controller.begins_with(550, minutes: 10)
    rig.controller.shows([400, 300])
    expect rig.rolls(charge_form("r1", 250, rig.at(10))).status() == 200
    rig.controller.shows([300, 300, 200, 0, 0])
    expect rig.rolls(last_charge_form("r2", 300, rig.at(10))).status() == 200
    expect rig.outcome() == "rolled at 60.00% and 300 kg"
  })
}

test "a trough that's emptied with no start keeps the estimate that it had" {
  (action, body, stage) = each(
    ("roll", `{"roller":"r1","weight_kg":550,"last":true}`, "rolled"),
    ("roll", `{"roller":"r1"}`, "rolled"),
    ("discard", "", "discarded"),
  )
  with_rollers([none, none], rig => {
    rig.lifts_everything()
    expect rig.officer.post("{rig.path()}/{action}", body).status() == 200
    expect rig.outcome() == "{stage} at 33.33% and 330 kg"
  })
}

test "a last charge empties a trough whose scale has failed, whatever its estimate" {
  with_rollers([250], rig => {
    rig.controller.begins_with(0, minutes: 10)
    expect rig.refusal(roll_form("r1")) == "409 over_capacity"
    expect rig.rolls(last_charge_form("r1", 240)).json_at("weight_kg") == "240.000"
    expect rig.batch().text_at("stage") == "rolled"
  })
}

test "a last charge's start is checked like any other's, and a refusal changes nothing" {
  with_rollers([250], rig => {
    rig.lifts_everything()
    for (form, refusal) in [
      (roll_form("r1").put("started_at", rig.at(10)).put("last", true), "400 bad_request"),
      (last_charge_form("r1", 550, rig.at(20)), "400 future_time"),
      (last_charge_form("r9", 550, rig.at(20)), "400 future_time"),
      (last_charge_form("r1", 550, rig.at(-5)), "400 bad_request"),
      (last_charge_form("r9", 550, rig.at(10)), "404 not_found"),
      (last_charge_form("r1", 550, rig.at(10)), "409 over_capacity"),
    ] {
      expect rig.refusal(copy form) == refusal
    }

    expect rig.outcome() == "withering at 33.33% and 330 kg"
    expect rig.rolls(last_charge_form("r1", 250, rig.at(10))).status() == 200
    expect rig.outcome() == "rolled at 60.00% and 550 kg"
    expect rig.refusal(last_charge_form("r1", 550, rig.at(20))) == "409 batch_unloaded"
  })
}

test "a last charge is refused if a leaf change needs the weights that it would ignore" {
  with_rollers([250], rig => {
    rig.controller.begins_with(300)
    rig.controller.goes_on(15, 550)
    expect rig.tries_change(change_form("removed", 400, rig.at(10))).status() == 201

    expect rig.refusal(last_charge_form("r1", 251, rig.loaded_at + 2.5m)) == "409 over_capacity"
    expect rig.refusal(last_charge_form("r1", 150, rig.loaded_at + 2.5m)) == "409 impossible_change"
    expect rig.rolls(last_charge_form("r1", 150, rig.at(10))).status() == 200
    expect rig.outcome() == "rolled at 60.00% and 150 kg"
  })
}

test "of last charges that are recorded at once, one counts, whatever the scale reports meanwhile" {
  with_rollers([none, none], rig => {
    rig.lifts_everything()
    statuses = simulate(only: [], () => tasks.map_index(3, i => {
      if i == 0 { return rig.controller.reports(400).status() }
      rig.rolls(last_charge_form("r{i}", 550, rig.at(10))).status()
    }))

    expect statuses[0] == 200 and statuses[1..].sorted() == [200, 409]
    expect rig.outcome() == "rolled at 60.00% and 550 kg"
  })
}

type Minute = Int where 3 <= it <= 20
type Basket = Int where 1 <= it <= 20
type Share = Int where 1 <= it <= 250
type Shown = Int where 0 <= it <= 1_000
type Work = adds | adds_wet | removes | rolls

// Leaf that workers began to move at this minute.
data Errand { work: Work, kilograms: Basket, minute: Minute }

fn Rig.does(self, errand: Errand) {
  (weight, minute) = (Kilograms(errand.kilograms), errand.minute)
  match errand.work {
    :adds => @records("added", weight, minute, minute)
    :adds_wet => @records("added", weight, minute, minute, moisture: 85)
    :removes => @records("removed", weight, minute, minute)
    :rolls => {
      expect @rolls(charge_form("r2", weight, @at(minute))).status() == 200
      free_roller(@worker, "r2")
    }
  }
}

// The twin has the same history, but its scale stops reporting two minutes before the start.
test "whatever the scale shows of a last charge, the batch keeps its unlifted twin's figures" (
  start: Minute,
  loss_per_minute: Basket,
  errands: [Errand?; 2],
  shown_meanwhile: [Shown; 4],
  charge: Share,
) {
  set_time_limit(120s)
  with_rollers([none, none], rig => {
    twin = Rig { ..rig.twin_in("t2"), loaded_at: rig.loaded_at }  // So their minutes are the same.
    wait(30m)
    cutoff = rig.at(start - 2)
    for turn, shown in shown_meanwhile {
      expect rig.controller.reports_for(cutoff + turn * 3m, Kilograms(shown)).status() == 200
    }

    for either in [rig, twin] {
      expect either.controller.reports_for(rig.loaded_at + 10s, 1000).status() == 200
      for minute in 1..=start - 2 {
        weight = Kilograms(1000 - minute * loss_per_minute)
        expect either.controller.reports_for(rig.at(minute) - 1ms, weight).status() == 200
      }

      for errand in errands { either.does(errand else continue) }
    }

    expect rig.rolls(last_charge_form("r1", Kilograms(charge), rig.at(start))).status() == 200
    (kept, unlifted) = (rig.batch(), twin.batch())
    for figure in ["weight_kg", "weighed_at", "moisture_percent", "drying_percent_per_hour"] {
      expect kept.json_at(figure) == unlifted.json_at(figure)
    }

    expect rig.change_count() == twin.change_count()
  })
}
