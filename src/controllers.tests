import server/scenarios { move_clock, power_loss, start, wait }
import ./scene {
  connect, hire, load, Load, read_plan, reading_form, set_heater, start_shift, try_to_load,
  with_factory,
}
import ./test_rig { Rig, with_rig }
import ./units { Airflow }

// Runs `scene` with two loaded troughs, of which the first has just been given 180.9 of the 200 kW.
fn with_rivals(scene: fn(Rig, Rig)) {
  with_rig(first => {
    second = first.twin_in("t2")
    expect kilowatts(first, 1000) == "180.900"
    scene(first, second)
  })
}

// The warm air that a report of this weight gets.
fn kilowatts(rig: Rig, weight: ScaleWeight) -> Text {
  rig.controller.reports(weight).json_at("warm_air_kw")
}

test "readings give a batch its moisture and its drying rate" with scenarios {
  with_rig(rig => {
    rig.controller.reports(1000)
    wait(1h)
    rig.controller.reports(880)
    batch = rig.batch()
    expect batch.json_at("moisture_percent") == "75.00"
    expect batch.json_at("drying_percent_per_hour") == "3.00"
  })
}

test "only a trough's latest key reports for it, and does nothing else" with scenarios {
  with_factory((officer, _) => {
    (replaced, controller) = (connect(officer, "t1"), connect(officer, "t1"))
    form = reading_form(0).finish()
    expect replaced.reports(0).status() == 401
    expect controller.client.post("/troughs/t2/readings", form).status() == 403
    expect controller.client.get("/batches").status() == 401
    expect officer.post("/troughs/t1/readings", form).status() == 401
    expect officer.post("/troughs/t9/key", "").status() == 404
    expect officer.delete("/troughs/t1").status() == 204
    expect controller.reports(0).status() == 401
  })
}

test "officers can take turns at replacing a key" with scenarios {
  with_factory((manager, _) => {
    officer = hire(manager, "nimal", "officer")
    keys = [connect(manager, "t1"), connect(officer, "t1"), connect(manager, "t1")]
    expect keys.map(key => key.reports(0).status() == 401) == [true, true, false]
  })
}

test "a reading counts for the time that it was taken" with scenarios {
  with_rig(rig => {
    rig.controller.reports_for(Clock.now() - 1m, 500)
    expect rig.batch().json_at("moisture_percent") == "78.00"

    wait(1h)
    rig.controller.reports(880)
    rig.controller.reports_for(Clock.now() - 30m, 940)
    expect rig.controller.reports_for(Clock.now() + 1h, 500).text_at("error") == "future_time"
    expect rig.batch().json_at("moisture_percent") == "75.00"
  })
}

test "a reading from an outage isn't credited with the warm air that came after it" with scenarios {
  with_rig(rig => {
    rig.controller.reports(1000)
    wait(3h)
    expect kilowatts(rig, 892) == "180.900"
    expected = rig.ready_at()

    expect rig.controller.reports_for(Clock.now() - 10m, 898).status() == 200
    expect (rig.ready_at() - expected).abs() <= 2.5s
  })
}

type Hours = Int where 0 <= it <= 48
type Interval = Int where 1 <= it <= 9

// The time between two reports. The heater and the roller's shift decide its air.
data Spell { capacity: u8, shift_in: Hours, minutes: Interval }

test "readings that are sent late don't change how much air the leaf has had" (
  spells: [Spell; 4],
  newest_first: Bool,
) with scenarios {
  set_time_limit(120s)
  with_rig(rig => {
    var unsent = List<Moment>()
    for spell in spells {
      set_heater(rig.officer, spell.capacity)
      start_shift(rig.officer, "r1", Clock.now() + spell.shift_in * 1h)
      rig.controller.reports(1000)
      unsent.push(Clock.now() + spell.minutes * 30s)
      wait(spell.minutes * 1m)
    }

    set_heater(rig.officer, 200)
    start_shift(rig.officer, "r1", Clock.now())
    rig.controller.reports(980)
    expected = rig.ready_at()

    if newest_first { unsent.reverse() }
    for at in unsent { expect rig.controller.reports_for(at, 1000).status() == 200 }
    expect (rig.ready_at() - expected).abs() <= 2.5s
  })
}

test "an empty trough is stopped, and a batch for an idle roller is warmed to its limit"
    with scenarios {
  with_factory((officer, worker) => {
    controller = connect(officer, "t1")
    expect controller.reports(0).int_at("fan_percent") == 0

    id = load(worker, "t1")
    reply = controller.reports(1000)
    expect reply.int_at("fan_percent") == 100
    expect reply.json_at("warm_air_kw") == "180.900" and reply.json_at("warm_to_celsius") == "30.00"

    expect officer.patch("/batches/{id}", `{"max_celsius":19}`).status() == 200
    expect controller.reports(1000).json_at("warm_to_celsius") == "null"
  })
}

test "heat moves to a batch that goes ahead only once the other trough has given it up"
    with scenarios {
  with_rivals((first, second) => {
    power_loss()
    start([])
    expect kilowatts(second, 900) == "18.995"
    expect kilowatts(first, 1000) == "18.995"
    expect kilowatts(second, 900) == "180.900"
  })
}

test "a silent controller keeps its heat until its command runs out" with scenarios {
  with_rivals((_, second) => {
    wait(9m)
    expect kilowatts(second, 1000) == "18.995"
    wait(1m)
    expect kilowatts(second, 1000) == "180.900"
  })
}

test "after the server's clock is set back, an old reading doesn't pass for a new one"
    with scenarios {
  with_rivals((first, _) => {
    move_clock(-3h)
    wait(2h)
    expect kilowatts(first, 500) == "0.000"
    expect first.planned().warnings == ["controller_silent"]

    wait(1h)
    expect kilowatts(first, 900) == "180.900"
  })
}

test "once the capacity is lowered, no heat is given until it fits" with scenarios {
  with_rivals((first, second) => {
    expect first.officer.put("/heater", `{"capacity_kw":90.45}`).status() == 200
    expect kilowatts(second, 900) == "0.000"
    expect kilowatts(first, 1000) == "0.000"
    expect kilowatts(second, 900) == "90.450"
  })
}

test "a repeated report gets a fresh command" with scenarios {
  with_rivals((first, second) => {
    var repeater = copy first
    repeater.controller.client = first.controller.client.with_header("idempotency-key", "k")
    expect kilowatts(repeater, 1000) == "180.900"
    second.controller.reports(900)
    expect kilowatts(repeater, 1000) == "18.995"
  })
}

test "an emptied trough isn't removed until it has given up its heat" with scenarios {
  with_rivals((first, _) => {
    first.discards()
    expect first.officer.delete("/troughs/t1").status() == 409
    expect kilowatts(first, 0) == "0.000"
    expect first.officer.delete("/troughs/t1").status() == 204
  })
}

data Report { is_first: Bool, weight: ScaleWeight, air: Air, minutes_later: u8 }

// The search in main.tests can't sign in as a controller, so this stands in for it.
test "any readings get a command, and a plan" (reports: [Report; 6]) with scenarios {
  set_time_limit(120s)
  with_rivals((first, second) => {
    for each in reports {
      wait(Int(each.minutes_later) * 1m)
      rig = if each.is_first { first } else { second }
      form = reading_form(each.weight, each.air.temperature, each.air.humidity)
      expect rig.controller.sends(form).status() == 200
      expect read_plan(rig.officer).batches.size == 2
    }
  })
}

test "a batch isn't loaded while the last one's warm air is too hot for it" with scenarios {
  with_rivals((first, _) => {
    first.discards()
    form = Load { trough: "t1", max_celsius: 22 }
    refusal = try_to_load(first.officer, form)
    expect refusal.status() == 409 and refusal.text_at("error") == "trough_too_warm"

    expect kilowatts(first, 0) == "0.000"
    expect try_to_load(first.officer, form).status() == 201
    expect first.controller.reports(1000).json_at("warm_to_celsius") == "22.00"
  })
}

type Which = Int where 0 <= it <= 1
type Degrees = Int where 15 <= it <= 35
type Pause = Int where 1 <= it <= 11

type Step =
  | report(Which, Degrees)
  | set_limit(Which, Degrees)
  | set_airflow(Which, Airflow)
  | set_capacity(u8)
  | reload(Which, Degrees)
  | pause(Pause)
  | power_cut

// A trough as the people in the loft know it, without asking the server.
data Real { rig: Rig, limit: Int = 30, airflow: Int = 900, told: CommandView }

fn Real.watts(self) -> Int {
  if Clock.now() < @told.valid_until { @told.warm_air_kw.units } else { 0 }
}

fn Real.report(edit self, intake: Degrees, watts_free: Int) {
  reply = @rig.controller.sends(reading_form(1000, Celsius(intake), humidity: 95))
  @told = json.decode<CommandView>(reply.body)
  expect @told.fan_percent >= 20
  if @watts() == 0 { return }

  watts_per_degree = F64(@airflow * @told.fan_percent) / 6_000.0 * 1.2 * 1_005.0
  stated = F64((@told.warm_to_celsius else panic("warm air has a temperature")).units) / 100.0
  expect @watts() <= watts_free and stated <= F64(@limit)
  expect -0.001 < F64(@watts()) - (stated - F64(intake)) * watts_per_degree < 1.0
}

// A batch is refused just if the air that's on is too hot for it, and then only until a report.
fn Real.reload(edit self, limit: Degrees) {
  @rig.discards()
  form = Load { ..@rig.load, max_celsius: limit }
  if @watts() > 0 and @told.warm_to_celsius is some(stated) and stated > Celsius(limit) {
    expect try_to_load(@rig.officer, form).status() == 409
    @told = json.decode<CommandView>(@rig.controller.reports(0).body)
  }

  loaded = try_to_load(@rig.officer, form)
  expect loaded.status() == 201
  @rig.id = loaded.text_at("id")
  @limit = limit
}

test "controllers that do as they're told never overdraw the heater or scorch the leaf" (
  steps: [Step; 8],
) with scenarios {
  set_time_limit(120s)
  with_rivals((first, second) => {
    var capacity = 200
    var troughs = [first, second].map(rig => {
      Real { rig, told: json.decode<CommandView>(rig.controller.reports(1000).body) }
    })

    for step in steps {
      match step {
        :report(n, intake) => troughs[n].report(intake, capacity * 1_000 - troughs[1 - n].watts())
        :set_limit(n, limit) => {
          troughs[n].rig.sets_limit(limit)
          troughs[n].limit = limit
        }
        :set_airflow(n, airflow) => {
          form = json.object().put("airflow_m3_per_minute", airflow).finish()
          expect first.officer.put("/troughs/t{n + 1}", form).status() == 200
          troughs[n].airflow = airflow
        }
        :set_capacity(given) => {
          set_heater(first.officer, given)
          capacity = given
        }
        :reload(n, limit) => troughs[n].reload(limit)
        :pause(minutes) => wait(minutes * 1m)
        :power_cut => {
          power_loss()
          start([])
        }
      }
    }

    for n in reverse 0..2 {
      troughs[n].report(20, capacity * 1_000 - troughs[1 - n].watts())
    }
  })
}
