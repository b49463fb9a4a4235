// The plan's warning of a removal that the scale contradicts.
import random
import server/rules
import server/saved_state
import server/scenarios { TestClient, power_loss, start, wait }
import ./scene { change_form, connect, Controller, load, moisture_and_warnings, with_factory }
import ./state { database }
import ./units { Kilograms }

with scenarios

// A batch in t1, and those who tend it.
data Loft { worker: TestClient, controller: Controller, batch: Text, loaded_at: Moment }

fn with_loft(scene: fn(Loft)) {
  with_factory((officer, worker) => {
    (controller, batch) = (connect(officer, "t1"), "/batches/{load(worker, "t1")}")
    scene(Loft { worker, controller, batch, loaded_at: Clock.now() })
  })
}

// The scale shows 1,000 kg until minute 19, and then `weight` until this minute.
fn Loft.drops_to(self, weight: Kilograms, until: Int) {
  _ = @controller.reports(1000)
  _ = @controller.goes_on(19, 1000)
  _ = @controller.goes_on(until - 19, weight)
}

// Records a change between these minutes, and returns the record's path.
fn Loft.records(self, kind: Str, weight: Kilograms, from: Int, to: Int) -> Text {
  form = change_form(kind, weight, @loaded_at + from * 1m).put("finished_at", @loaded_at + to * 1m)
  reply = @worker.post("{@batch}/leaf-changes", form.finish())
  expect reply.status() == 201
  "{@batch}/leaf-changes/{reply.text_at("id")}"
}

fn Loft.is_warned(self) -> Bool { @worker.get("/plan").contains("leaf_change_mismatch") }

test "a removal with a late start is warned of until its record is put right" {
  with_loft(loft => {
    loft.drops_to(700, until: 30)
    late = loft.records("removed", 300, 25, 30)
    for minutes in [3, 57] {
      expect loft.controller.goes_on(minutes, 700).json_at("warm_air_kw") == "180.900"
      expect moisture_and_warnings(loft.worker) == `82.04 ["leaf_change_mismatch"]`
    }

    power_loss()
    start([])
    expect moisture_and_warnings(loft.worker) == `82.04 ["leaf_change_mismatch"]`

    expect loft.worker.delete(late).status() == 204
    _ = loft.records("removed", 300, 19, 20)
    expect moisture_and_warnings(loft.worker) == "78.00 []"
  })
}

test "a weight that's just 5% above the records gives no warning, and a gram more does" {
  weight = each(Kilograms(840), Kilograms(840.001))
  with_loft(loft => {
    loft.drops_to(weight, until: 21)
    _ = loft.records("removed", 200, 20, 21)
    _ = loft.controller.goes_on(9, weight)
    expect loft.worker.get("/plan").json_at("batches.0.warnings")
      == if weight == 840 { "[]" } else { `["leaf_change_mismatch"]` }
  })
}

test "a late record that would empty the trough is refused, and one that nearly would is warned of" {
  with_loft(loft => {
    loft.drops_to(505, until: 33)
    too_much = change_form("removed", 505, loft.loaded_at + 25m).finish()
    refusal = loft.worker.post("{loft.batch}/leaf-changes", too_much)
    expect refusal.text_at("error") == "impossible_change"
    expect refusal.contains("Check its weight") and refusal.contains("give an earlier start")

    // The records leave 10 kg, so 505 kg would be over 99% water, and isn't usable.
    _ = loft.records("removed", 495, 25, 30)
    expect moisture_and_warnings(loft.worker) == `56.44 ["impossible_weight","scale_failed"]`
  })
}

data Work { from: Int, to: Int, gain: Int }
data Weighing { at: Int, weight: Int }

// The ticket's rule, followed a minute at a time. The only impossible weight here is 0.
fn should_warn(records: [Work], weighings: [Weighing]) -> Bool {
  var on_record = 1_000, follows_removal = false
  for minute in 0..=60 {
    for work in records.filter(work => work.from == minute) {
      on_record += work.gain
      if work.gain < 0 { follows_removal = true }
    }

    if records.any(work => work.from - 2 <= minute <= work.to + 2) { continue }
    for weighing in weighings.filter(weighing => weighing.at == minute and weighing.weight > 0) {
      if follows_removal and (weighing.weight - on_record) * 20 > on_record { return true }
      on_record = weighing.weight
      follows_removal = false
    }
  }

  false
}

type Span = Int where 0 <= it <= 6
type Sack = Int where 1 <= it <= 120
type Shortfall = Int where 0 <= it <= 300

// A quarter of an hour with one change, and a weighing on either side of it. The scale shows 1,000
// kg less each shortfall, or nothing at all.
data Spell {
  starts: Span,
  lasts: Span,
  adds: Bool,
  sack: Sack,
  before: Shortfall?,
  after: Shortfall?,
}

type News = weighing(Weighing) | work(Work)

fn Spell.news(self, from: Int) -> List<News> {
  gain = if @adds { @sack } else { -@sack }
  [
    :weighing(Weighing { at: from, weight: 1_000 - (@before else 1_000) }),
    :work(Work { from: from + @starts, to: from + @starts + @lasts, gain }),
    :weighing(Weighing { at: from + 12, weight: 1_000 - (@after else 1_000) }),
  ]
}

test "the warning follows the readings and records as they stand, in whatever order they came" (
  spells: [Spell; 3],
  seed: u64,
) {
  set_time_limit(120s)
  var arrivals = List<News>(), rng = random.new(seed)
  for index, spell in spells { arrivals.append(spell.news(from: 15 * index)) }
  rng.shuffle(edit arrivals)

  with_loft(loft => {
    wait(1h, jumps: 1)
    var records = List<Work>(), paths = List<Text>(), weighings = List<Weighing>()
    for news in arrivals {
      match news {
        :weighing(weighing) => {
          at = loft.loaded_at + weighing.at * 1m
          expect loft.controller.reports_for(at, Kilograms(weighing.weight)).status() == 200
          weighings.push(weighing)
        }
        :work(work) => {
          kind = if work.gain > 0 { "added" } else { "removed" }
          paths.push(loft.records(kind, Kilograms(work.gain.abs()), work.from, work.to))
          records.push(work)
        }
      }

      expect loft.is_warned() == should_warn(records, weighings)
    }

    for index, path in paths {
      expect loft.worker.delete(path).status() == 204
      expect loft.is_warned() == should_warn(records[index + 1..], weighings)
    }
  })
}

test "a removal that an earlier release saved is warned of before the next report" {
  with_loft(loft => {
    loft.drops_to(700, until: 33)
    _ = loft.records("removed", 300, 25, 30)

    // That release saved no flag, which reads as false.
    scenarios.kill()
    scenarios.main_host().run_function(() => {
      with saved_state.Store = database.open() {
        database.change(rules.no_caller(), (state, tx) => {
          tx.skip_proof()
          for (id, _) in state.withering_batches() {
            _ = state.batches.update(id, batch => {
              batch.estimate.has_contradicted_removal = false
            })
          }
        })
      }
    })

    start([])
    expect moisture_and_warnings(loft.worker) == `82.04 ["leaf_change_mismatch"]`
  })
}
