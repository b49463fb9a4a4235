// The plan's warning of a removal that the scale contradicts.
import server/scenarios { TestClient, power_loss, start, wait }
import ./scene { change_form, connect, Controller, load, moisture_and_warnings, with_factory }
import ./units { Kilograms }

with scenarios

// A batch in t1, and those who tend it.
data Loft { worker: TestClient, controller: Controller, batch: Text, loaded_at: Moment }

fn with_loft(scene: fn(Loft)) {
  with_factory((officer, worker) => {
    (controller, batch) = (connect(officer, "t1"), "/batches/{load(worker, "t1")}")
    scene(Loft { worker, controller, batch, loaded_at: Clock.now() })
  })
}

// The scale shows 1,000 kg until minute 19, and then `weight` until this minute.
fn Loft.drops_to(self, weight: Kilograms, until: Int) {
  _ = @controller.reports(1000)
  _ = @controller.goes_on(19, 1000)
  _ = @controller.goes_on(until - 19, weight)
}

// Records a change between these minutes, and returns the record's path.
fn Loft.records(self, kind: Str, weight: Kilograms, from: Int, to: Int) -> Text {
  form = change_form(kind, weight, @loaded_at + from * 1m).put("finished_at", @loaded_at + to * 1m)
  reply = @worker.post("{@batch}/leaf-changes", form.finish())
  expect reply.status() == 201
  "{@batch}/leaf-changes/{reply.text_at("id")}"
}

fn Loft.is_warned(self) -> Bool { @worker.get("/plan").contains("leaf_change_mismatch") }

test "a removal with a late start is warned of until its record is put right" {
  with_loft(loft => {
    loft.drops_to(700, until: 30)
    late = loft.records("removed", 300, 25, 30)
    for minutes in [3, 57] {
      expect loft.controller.goes_on(minutes, 700).json_at("warm_air_kw") == "180.900"
      expect moisture_and_warnings(loft.worker) == `82.04 ["leaf_change_mismatch"]`
    }

    power_loss()
    start([])
    expect moisture_and_warnings(loft.worker) == `82.04 ["leaf_change_mismatch"]`

    expect loft.worker.delete(late).status() == 204
    _ = loft.records("removed", 300, 19, 20)
    expect moisture_and_warnings(loft.worker) == "78.00 []"
  })
}

test "a weight that's just 5% above the records gives no warning, and a gram more does" {
  weight = each(Kilograms(840), Kilograms(840.001))
  with_loft(loft => {
    loft.drops_to(weight, until: 21)
    _ = loft.records("removed", 200, 20, 21)
    _ = loft.controller.goes_on(9, weight)
    expect loft.worker.get("/plan").json_at("batches.0.warnings")
      == if weight == 840 { "[]" } else { `["leaf_change_mismatch"]` }
  })
}
