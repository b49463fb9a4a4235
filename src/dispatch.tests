// A whole night through the real server, with simulated troughs that do as they're told.
import server/scenarios { Reply, wait }
import ./scene { change_form, connect, Controller, load, read_plan, start_shift, with_factory }

// Its physics is its own, and differs from the server's model: drying grows more slowly than the
// fan's speed, and some of the water is bound in the leaf.
data Trough {
  controller: Controller,
  batch: Text,
  pace: F64,
  dry: F64 = 220.0,
  water: F64 = 780.0,
  kilowatts: F64 = 0.0,
}

fn Trough.moisture(self) -> F64 { 100.0 * @water / (@water + @dry) }

fn kilograms(weight: F64) -> units.Kilograms {
  units.Kilograms.from_float(weight.round(), :half_even) else panic("that's a number")
}

fn number_at(reply: Reply, path: Str) -> F64 {
  reply.json_at(path).to_float() else panic("that isn't a number")
}

// Reports to the nearest kilogram, and then runs for five minutes.
fn Trough.run(edit self) {
  reply = @controller.reports(kilograms(@dry + @water))
  fan = number_at(reply, "fan_percent") / 100.0
  @kilowatts = number_at(reply, "warm_air_kw")
  if fan == 0.0 { return }

  warming = @kilowatts / (900.0 / 60.0 * fan * 1.2 * 1.005)
  expect 20.0 + warming <= 30.001
  deficit = 2.34 * ((0.06 * warming).exp() - 0.8)
  @water -= @pace * fan.pow(0.8) * deficit * (@water - 0.2 * @dry) / 12.0
}

test "each batch is at its target when its turn on the roller comes" with scenarios {
  set_time_limit(120s)
  with_factory((officer, worker) => {
    start_shift(officer, "r1", Clock.now() + 12h)
    var troughs = List<Trough>(), removal = ""
    for (name, pace) in [("t1", 0.07), ("t2", 0.1), ("t3", 0.13), ("t4", 0.3)] {
      troughs.push(Trough { controller: connect(officer, name), batch: load(worker, name), pace })
    }

    for minute in 0..=810 by 5 {
      for edit trough in troughs { trough.run() }
      expect troughs.sum(trough => trough.kilowatts) <= 200.0

      // Workers take a third of one batch away, and record that half an hour later.
      if minute == 240 {
        troughs[1].dry *= 2.0 / 3.0
        troughs[1].water *= 2.0 / 3.0
        removal = change_form(
          "removed",
          kilograms((troughs[1].dry + troughs[1].water) / 2.0),
          Clock.now() + 4m,
        )
          .put("finished_at", Clock.now() + 5m)
          .finish()
      }

      if minute == 270 {
        expect worker.post("/batches/{troughs[1].batch}/leaf-changes", removal).status() == 201
      }

      if minute >= 720 and minute % 30 == 0 {
        id = read_plan(officer).batches[0].id
        due = troughs.first_where(trough => trough.batch == id) else panic("that isn't a batch")
        expect (due.moisture() - 58.0).abs() < 0.5
        expect worker.post("/batches/{id}/roll", `{"roller":"r1"}`).status() == 200
      }

      wait(5m)
    }

    expect read_plan(officer).batches.is_empty()
  })
}
