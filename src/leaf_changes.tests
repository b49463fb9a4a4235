import server/scenarios { TestClient, wait }
import ./scene { change_form, connect, load, with_factory }
import ./test_rig { with_rig }

test "recording a removal late corrects the estimate, and withdrawing it undoes that"
    with scenarios {
  with_factory((officer, worker) => {
    (controller, batch) = (connect(officer, "t1"), "/batches/{load(worker, "t1")}")
    _ = controller.reports(880)
    wait(3m)
    removal =
      change_form("removed", 440, Clock.now()).put("finished_at", Clock.now() + 15m).finish()
    for weight in [700, 440, 440] {
      wait(5m)
      _ = controller.reports(units.Kilograms(weight))
    }

    expect worker.get(batch).json_at("moisture_percent") == "50.00"
    change = worker.post("{batch}/leaf-changes", removal).text_at("id")
    expect worker.get(batch).json_at("moisture_percent") == "75.00"

    wait(3m)
    expect controller.reports(440).int_at("fan_percent") == 100
    expect worker.get(batch).json_at("moisture_percent") == "75.00"
    expect worker.get(batch).json_at("drying_percent_per_hour") == "0.00"

    expect worker.get("{batch}/leaf-changes").text_at("leaf_changes.0.id") == change
    expect worker.get("{batch}/leaf-changes").json_at("leaf_changes.0.roller") == "null"
    expect worker.delete("{batch}/leaf-changes/{change}").status() == 204
    expect worker.get(batch).json_at("moisture_percent") == "50.00"
  })
}

test "added leaf is mixed in at the moisture that's given for it" with scenarios {
  with_factory((_, worker) => {
    batch = "/batches/{load(worker, "t1")}"
    addition = change_form("added", 1000, Clock.now()).put("moisture_percent", 80)
    expect worker.post("{batch}/leaf-changes", addition.finish()).status() == 201
    expect worker.get(batch).json_at("moisture_percent") == "79.00"
    expect worker.get(batch).json_at("weight_kg") == "2000.000"
  })
}

test "a change that can't have happened is refused, and leaves no trace" with scenarios {
  with_factory((officer, worker) => {
    batch = "/batches/{load(worker, "t1")}"
    path = "{batch}/leaf-changes"
    wait(1h)
    now = Clock.now()
    expect worker.post(path, change_form("removed", 1000, now).finish()).status() == 409
    for form in [
      change_form("removed", 0, now).finish(),
      change_form("removed", 10, now - 2h).finish(),
      change_form("removed", 10, now + 1h).finish(),
      change_form("removed", 10, now).put("finished_at", now - 1m).finish(),
      change_form("removed", 10, now).put("moisture_percent", 70).finish(),
    ] {
      expect worker.post(path, form).status() == 400
    }

    expect officer.post("{batch}/discard", "").status() == 200
    expect worker.post(path, change_form("added", 10, now).finish()).status() == 409
    expect worker.get(path).int_at("leaf_changes.size") == 0
  })
}

test "a removal isn't counted twice when the worker's clock is half a minute fast" with scenarios {
  with_factory((officer, worker) => {
    (controller, batch) = (connect(officer, "t1"), "/batches/{load(worker, "t1")}")
    wait(10m)
    removal = change_form("removed", 300, Clock.now() + 30s).finish()
    wait(20s)
    _ = controller.reports(700)
    expect worker.post("{batch}/leaf-changes", removal).status() == 201

    wait(5m)
    _ = controller.reports(700)
    expect worker.get(batch).json_at("moisture_percent") == "78.00"
  })
}

// How many seconds a clock is fast.
type Skew = Int where -60 <= it <= 60

// A change of 300 kg, and what the scale shows at its first and last moments.
data Work { kind: Kind, seconds: u8, shown: [Wobble; 2] }
type Wobble = Int where 600 <= it <= 1_400

fn record_by_clocks(work: Work, phone: Skew, scale: Skew) {
  with_factory((officer, worker) => {
    (controller, batch) = (connect(officer, "t1"), "/batches/{load(worker, "t1")}")
    start = Clock.now() + 10m
    end = start + Int(work.seconds) * 1s
    wait(20m)
    for index, at in [start, end] {
      shown = units.Kilograms(work.shown[index])
      expect controller.reports_for(at + scale * 1s, shown).status() == 200
    }

    form = change_form(work.kind.name, 300, start + phone * 1s).put("finished_at", end + phone * 1s)
    expect worker.post("{batch}/leaf-changes", form.finish()).status() == 201
    expect worker.get(batch).json_at("moisture_percent") == "78.00"

    _ = controller.reports(if work.kind is :added { 1300 } else { 700 })
    expect worker.get(batch).json_at("moisture_percent") == "78.00"
    expect worker.get(batch).is_time_near("weighed_at", 0s)
  })
}

test "recorded leaf isn't moisture, by any clocks that are within a minute of the server's" (
  work: Work,
  phone: Skew,
  scale: Skew,
) with scenarios {
  set_time_limit(120s)
  record_by_clocks(work, phone, scale)
}

test "the two clocks may be a minute out in opposite ways" with scenarios {
  skew = each(-60, 60)
  record_by_clocks(Work { kind: each(Kind.all), seconds: 30, shown: [900, 800] }, skew, -skew)
}

// Runs `scene` at this minute, with 300 kg taken at minute 10. It gets that time and the batch's
// path.
fn after_removal(minute: Int, scene: fn(TestClient, Moment, Str)) {
  with_rig(rig => {
    rig.reports()
    _ = rig.controller.goes_on(10, 1000)
    _ = rig.controller.goes_on(minute - 10, 700)
    scene(rig.worker, rig.loaded_at + 10m, rig.path())
  })
}

test "a change that started over 15 minutes ago needs a finish" with scenarios {
  after_removal(30, (worker, start, batch) => {
    refusal = worker.post("{batch}/leaf-changes", change_form("removed", 300, start).finish())
    expect refusal.status() == 400 and refusal.contains("finished_at")
    expect worker.get("{batch}/leaf-changes").int_at("leaf_changes.size") == 0

    finished = change_form("removed", 300, start).put("finished_at", start + 1m)
    expect worker.post("{batch}/leaf-changes", finished.finish()).status() == 201
    expect worker.get(batch).json_at("moisture_percent") == "78.00"
  })
}

test "a more recent change needs no finish" with scenarios {
  after_removal(24, (worker, start, batch) => {
    expect worker.post("{batch}/leaf-changes", change_form("removed", 300, start).finish()).status()
      == 201
  })
}

test "a roll needs no finish, however long ago it started" with scenarios {
  after_removal(30, (worker, start, batch) => {
    charge = json.object().put("roller", "r1").put("weight_kg", 300).put("started_at", start)
    expect worker.post("{batch}/roll", charge.put("last", each(false, true)).finish()).status()
      == 200
  })
}

test "a finish is needed from just after 15 minutes" {
  started_at = Moment.epoch()
  form = ChangeForm {
    kind: each(Kind.all),
    weight_kg: 1,
    moisture_percent: none,
    started_at,
    finished_at: none,
  }

  expect not form.lacks_finish(started_at + 15m) and form.lacks_finish(started_at + 15m + 1ms)
}
