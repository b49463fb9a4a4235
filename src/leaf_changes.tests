import server/scenarios { wait }
import ./scene { change_form, charge_form }
import ./test_rig { Rig, with_rig }

test "recording a removal late corrects the estimate, and withdrawing it undoes that"
    with scenarios {
  with_rig(rig => {
    rig.controller.reports(880)
    wait(3m)
    removal = change_form("removed", 440, Clock.now()).put("finished_at", Clock.now() + 15m)
    for weight in [700, 440, 440] {
      wait(5m)
      rig.controller.reports(units.Kilograms(weight))
    }

    expect rig.batch().json_at("moisture_percent") == "50.00"
    change = rig.tries_change(removal).text_at("id")
    expect rig.batch().json_at("moisture_percent") == "75.00"

    wait(3m)
    expect rig.controller.reports(440).int_at("fan_percent") == 100
    expect rig.batch().json_at("moisture_percent") == "75.00"
    expect rig.batch().json_at("drying_percent_per_hour") == "0.00"

    expect rig.changes().text_at("leaf_changes.0.id") == change
    expect rig.changes().json_at("leaf_changes.0.roller") == "null"
    rig.withdraws(change)
    expect rig.batch().json_at("moisture_percent") == "50.00"
  })
}

test "added leaf is mixed in at the moisture that's given for it" with scenarios {
  with_rig(rig => {
    addition = change_form("added", 1000, Clock.now()).put("moisture_percent", 80)
    expect rig.tries_change(addition).status() == 201
    expect rig.batch().json_at("moisture_percent") == "79.00"
    expect rig.batch().json_at("weight_kg") == "2000.000"
  })
}

test "a change that can't have happened is refused, and leaves no trace" with scenarios {
  with_rig(rig => {
    wait(1h)
    now = Clock.now()
    expect rig.tries_change(change_form("removed", 1000, now)).status() == 409
    for form in [
      change_form("removed", 0, now),
      change_form("removed", 10, now - 2h),
      change_form("removed", 10, now + 1h),
      change_form("removed", 10, now).put("finished_at", now - 1m),
      change_form("removed", 10, now).put("moisture_percent", 70),
    ] {
      expect rig.tries_change(form).status() == 400
    }

    rig.discards()
    expect rig.tries_change(change_form("added", 10, now)).status() == 409
    expect rig.change_count() == 0
  })
}

test "a removal isn't counted twice when the worker's clock is half a minute fast" with scenarios {
  with_rig(rig => {
    wait(10m)
    removal = change_form("removed", 300, Clock.now() + 30s)
    wait(20s)
    rig.controller.reports(700)
    expect rig.tries_change(removal).status() == 201

    wait(5m)
    rig.controller.reports(700)
    expect rig.batch().json_at("moisture_percent") == "78.00"
  })
}

// How many seconds a clock is fast.
type Skew = Int where -60 <= it <= 60

// A change of 300 kg, and what the scale shows at its first and last moments.
data Work { kind: Kind, seconds: u8, shown: [Wobble; 2] }
type Wobble = Int where 600 <= it <= 1_400

fn record_by_clocks(work: Work, phone: Skew, scale: Skew) {
  with_rig(rig => {
    start = Clock.now() + 10m
    end = start + Int(work.seconds) * 1s
    wait(20m)
    for index, at in [start, end] {
      shown = units.Kilograms(work.shown[index])
      expect rig.controller.reports_for(at + scale * 1s, shown).status() == 200
    }

    form = change_form(work.kind.name, 300, start + phone * 1s).put("finished_at", end + phone * 1s)
    expect rig.tries_change(form).status() == 201
    expect rig.batch().json_at("moisture_percent") == "78.00"

    rig.controller.reports(if work.kind is :added { 1300 } else { 700 })
    expect rig.batch().json_at("moisture_percent") == "78.00"
    expect rig.batch().is_time_near("weighed_at", 0s)
  })
}

test "recorded leaf isn't moisture, by any clocks that are within a minute of the server's" (
  work: Work,
  phone: Skew,
  scale: Skew,
) with scenarios {
  set_time_limit(120s)
  record_by_clocks(work, phone, scale)
}

test "the two clocks may be a minute out in opposite ways" with scenarios {
  skew = each(-60, 60)
  record_by_clocks(Work { kind: each(Kind.all), seconds: 30, shown: [900, 800] }, skew, -skew)
}

// Runs `scene` at this minute, with 300 kg taken at minute 10.
fn after_removal(minute: Int, scene: fn(Rig)) {
  with_rig(rig => {
    rig.controller.begins_with(1000, minutes: 10)
    rig.controller.goes_on(minute - 10, 700)
    scene(rig)
  })
}

test "a change that started over 15 minutes ago needs a finish" with scenarios {
  after_removal(30, rig => {
    refusal = rig.tries_change(change_form("removed", 300, rig.at(10)))
    expect refusal.status() == 400 and refusal.contains("finished_at")
    expect rig.change_count() == 0

    rig.records("removed", 300, 10, 11)
    expect rig.batch().json_at("moisture_percent") == "78.00"
  })
}

test "a more recent change needs no finish" with scenarios {
  after_removal(24, rig => {
    expect rig.tries_change(change_form("removed", 300, rig.at(10))).status() == 201
  })
}

test "a roll needs no finish, however long ago it started" with scenarios {
  after_removal(30, rig => {
    charge = charge_form("r1", 300, rig.at(10))
    expect rig.rolls(charge.put("last", each(false, true))).status() == 200
  })
}

test "a finish is needed from just after 15 minutes" {
  started_at = Moment.epoch()
  form = ChangeForm {
    kind: each(Kind.all),
    weight_kg: 1,
    moisture_percent: none,
    started_at,
    finished_at: none,
  }

  expect not form.lacks_finish(started_at + 15m) and form.lacks_finish(started_at + 15m + 1ms)
}
