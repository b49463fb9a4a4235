// The plan's warning of a removal that the scale contradicts.
import random
import server/rules
import server/saved_state
import server/scenarios { power_loss, start, wait }
import ./scene { change_form }
import ./state { database }
import ./test_rig { Rig, with_rig }
import ./units { Kilograms }

with scenarios

// The scale shows 1,000 kg until minute 19, and then `weight` until this minute.
fn Rig.drops_to(self, weight: Kilograms, until: Int) {
  @controller.begins_with(1000, minutes: 19)
  @controller.goes_on(until - 19, weight)
}

fn Rig.is_warned(self) -> Bool { @planned().warnings.has("leaf_change_mismatch") }

test "a removal with a late start is warned of until its record is put right" {
  with_rig(rig => {
    rig.drops_to(700, until: 30)
    late = rig.records("removed", 300, 25, 30)
    for minutes in [3, 57] {
      expect rig.controller.goes_on(minutes, 700).json_at("warm_air_kw") == "180.900"
      expect rig.moisture_and_warnings() == `82.04 ["leaf_change_mismatch"]`
    }

    power_loss()
    start([])
    expect rig.moisture_and_warnings() == `82.04 ["leaf_change_mismatch"]`

    rig.withdraws(late)
    rig.records("removed", 300, 19, 20)
    expect rig.moisture_and_warnings() == "78.00 []"
  })
}

test "a weight that's just 5% above the records gives no warning, and a gram more does" {
  weight = each(Kilograms(840), Kilograms(840.001))
  with_rig(rig => {
    rig.drops_to(weight, until: 21)
    rig.records("removed", 200, 20, 21)
    rig.controller.goes_on(9, weight)
    expect rig.worker.get("/plan").json_at("batches.0.warnings")
      == if weight == 840 { "[]" } else { `["leaf_change_mismatch"]` }
  })
}

test "a late record that would empty the trough is refused, and one that nearly would is warned of" {
  with_rig(rig => {
    rig.drops_to(505, until: 33)
    refusal = rig.tries_change(change_form("removed", 505, rig.at(25)))
    expect refusal.text_at("error") == "impossible_change"
    expect refusal.contains("Check its weight") and refusal.contains("give an earlier start")

    // The records leave 10 kg, so 505 kg would be over 99% water, and isn't usable.
    rig.records("removed", 495, 25, 30)
    expect rig.moisture_and_warnings() == `56.44 ["impossible_weight","scale_failed"]`
  })
}

data Work { from: Int, to: Int, gain: Int }
data Weighing { at: Int, weight: Int }

// Whether the first usable weight after some removal is over 5% above the records, worked out a
// minute at a time. The only impossible weight here is 0.
fn should_warn(records: [Work], weighings: [Weighing]) -> Bool {
  var on_record = 1_000, follows_removal = false
  for minute in 0..=60 {
    for work in records.filter(work => work.from == minute) {
      on_record += work.gain
      if work.gain < 0 { follows_removal = true }
    }

    if records.any(work => work.from - 2 <= minute <= work.to + 2) { continue }
    for weighing in weighings.filter(weighing => weighing.at == minute and weighing.weight > 0) {
      if follows_removal and (weighing.weight - on_record) * 20 > on_record { return true }
      on_record = weighing.weight
      follows_removal = false
    }
  }

  false
}

type Span = Int where 0 <= it <= 6
type Sack = Int where 1 <= it <= 120
type Shortfall = Int where 0 <= it <= 300

// A quarter of an hour with one change, and a weighing on either side of it. The scale shows 1,000
// kg less each shortfall, or nothing at all.
data Spell {
  starts: Span,
  lasts: Span,
  adds: Bool,
  sack: Sack,
  before: Shortfall?,
  after: Shortfall?,
}

type News = weighing(Weighing) | work(Work)

fn Spell.news(self, from: Int) -> List<News> {
  gain = if @adds { @sack } else { -@sack }
  [
    :weighing(Weighing { at: from, weight: 1_000 - (@before else 1_000) }),
    :work(Work { from: from + @starts, to: from + @starts + @lasts, gain }),
    :weighing(Weighing { at: from + 12, weight: 1_000 - (@after else 1_000) }),
  ]
}

test "the warning follows the readings and records as they stand, in whatever order they came" (
  spells: [Spell; 3],
  seed: u64,
) {
  set_time_limit(120s)
  var arrivals = List<News>(), rng = random.new(seed)
  for index, spell in spells { arrivals.append(spell.news(from: 15 * index)) }
  rng.shuffle(edit arrivals)

  with_rig(rig => {
    wait(1h, jumps: 1)
    var records = List<Work>(), ids = List<Text>(), weighings = List<Weighing>()
    for news in arrivals {
      match news {
        :weighing(weighing) => {
          at = rig.at(weighing.at)
          expect rig.controller.reports_for(at, Kilograms(weighing.weight)).status() == 200
          weighings.push(weighing)
        }
        :work(work) => {
          kind = if work.gain > 0 { "added" } else { "removed" }
          ids.push(rig.records(kind, Kilograms(work.gain.abs()), work.from, work.to))
          records.push(work)
        }
      }

      expect rig.is_warned() == should_warn(records, weighings)
    }

    for index, id in ids {
      rig.withdraws(id)
      expect rig.is_warned() == should_warn(records[index + 1..], weighings)
    }
  })
}

test "a removal that an earlier release saved is warned of before the next report" {
  with_rig(rig => {
    rig.drops_to(700, until: 33)
    rig.records("removed", 300, 25, 30)

    // That release saved no flag, which reads as false.
    scenarios.kill()
    scenarios.main_host().run_function(() => {
      with saved_state.Store = database.open() {
        database.change(rules.no_caller(), (state, tx) => {
          tx.skip_proof()
          for (id, _) in state.withering_batches() {
            _ = state.batches.update(id, batch => {
              batch.estimate.has_contradicted_removal = false
            })
          }
        })
      }
    })

    start([])
    expect rig.moisture_and_warnings() == `82.04 ["leaf_change_mismatch"]`
  })
}
