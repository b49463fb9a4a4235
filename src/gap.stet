// What a weighing says of the leaf, when workers have moved some since the last one.
part gap_proofs

import ./drying { Blow, Curve, Dried, hours }
import ./leaf { Leaf }
import ./leaf_change { Handling, states_moisture }
import ./reading { Reading }
import ./steady_work { Contents, contents_after, spells_of }
import ./units { ScaleWeight }

// The time since the leaf's weight was last known, the leaf as it was then, and the changes since.
pub data Gap { from: Moment, leaf: Leaf, changes: List<Handling> = [] }

// What these changes would leave of the leaf, if it lost no water meanwhile.
pub spec fn as_recorded(leaf: Leaf, changes: [Handling]) -> Leaf? {
  last = changes.last() else return leaf
  last.movement.applied_to(try as_recorded(leaf, changes[..changes.size - 1]))
}

// The least that it would weigh along the way, in grams.
spec fn lightest(leaf: Leaf, changes: [Handling]) -> Int {
  if changes.size == 0 { return leaf.weight.units }
  min(lightest(leaf, changes[..changes.size - 1]), as_recorded(leaf, changes)?.weight.units else 0)
}

// Whether the two differ in moisture by no more than they differ in weight, as a share of `grams`,
// give or take a part per million. So 1 kg in 500 can account for 0.2 percentage points.
spec fn is_explained_by_water(one: Leaf, other: Leaf, grams: Int) -> Bool {
  opaque

  ((one.dry_share() - other.dry_share()).abs() - 1) * grams
    <= 1_000_000 * (one.weight.units - other.weight.units).abs()
}

// What a weighing may make of the leaf, when the gap's changes alone would leave `recorded`. Only
// the weight that they don't account for can move the moisture, however much leaf they moved.
pub spec fn Gap.may_close_as(self, leaf: Leaf, recorded: Leaf) -> Bool {
  least = lightest(@leaf, @changes) - (recorded.weight.units - leaf.weight.units).abs()
  (if least > 0 { is_explained_by_water(leaf, recorded, least) })
    // Lost weight never makes it wetter, unless leaf was added with a moisture of its own.
    and (if leaf.weight <= recorded.weight
        and (every change in @changes { not states_moisture(change) }) {
          leaf.dry_share() >= recorded.dry_share()
        })
    // If all of it was, the dry matter is known exactly.
    and (if (every change in @changes { states_moisture(change) }) {
      leaf.dry_micrograms == recorded.dry_micrograms
    })
}

// The leaf at `reading` and how far it has dried, when the gap's changes alone would leave
// `recorded`. The leaf that was moved was drier than when it was last weighed, which matters if the
// work was slow or the controller was off for hours.
pub fn Gap.closed_by(self, reading: Reading, recorded: Leaf, curve: Curve) -> (Leaf, Dried)? {
  claim if result is some((leaf, _)) { leaf.weight == reading.weight }
  claim if result is some((leaf, _)) and as_recorded(@leaf, @changes) == recorded {
    @may_close_as(leaf, recorded)
  }

  Contents { dry_percent, dried, .. } = try @contents_at(reading, curve)
  if @has_known_dry_matter() {
    leaf = try recorded.weighed(reading.weight)
    proof same_dry_matter_closes(self, recorded, leaf)
    (leaf, dried)
  } else {
    (try @leaf_near(dry_percent, reading.weight, recorded), dried)
  }
}

// If all the leaf came with its own moisture, the dry matter doesn't depend on when it dried.
fn Gap.has_known_dry_matter(self) -> Bool {
  @changes.all(change => change.movement.has_own_moisture())
}

// The leaf that the scale shows, as near to `dry_percent` as the weight that it has lost allows.
fn Gap.leaf_near(self, dry_percent: F64, shown: ScaleWeight, recorded: Leaf) -> Leaf? {
  lost_grams = recorded.weight.units - shown.units
  rise = (try (dry_percent * 10_000.0).round().to_int()) - recorded.dry_share()
  if rise < 0 and not @may_be_wetter(lost_grams) { return none }
  Leaf.with_dry_share(shown, recorded.dry_share() + @limited_rise(rise, lost_grams))
}

// Leaf is wetter than its records say only if it has gained weight, or other leaf was mixed in.
fn Gap.may_be_wetter(self, lost_grams: Int) -> Bool {
  lost_grams < 0 or @changes.any(change => change.movement.has_own_moisture())
}

// Keeps a rise or a fall in the dry share within what the lost weight could account for.
//
// The records mix overlapping changes one after another, and steady work mixes them together. A few
// lost grams mustn't make the moisture jump from the one answer to the other.
fn Gap.limited_rise(self, rise: Int, lost_grams: Int) -> Int {
  claim result.abs() * (@lightest_grams() - lost_grams.abs()) <= 1_000_000 * lost_grams.abs()

  least = @lightest_grams() - lost_grams.abs()
  if least <= 0 { return rise }
  most = 1_000_000 * lost_grams.abs() / least
  rise.clamp(-most, most)
}

fn Gap.lightest_grams(self) -> Int {
  claim if as_recorded(@leaf, @changes) is not none { result == lightest(@leaf, @changes) }

  var grams = @leaf.weight.units, least = grams
  for index, change in @changes {
    invariant if as_recorded(@leaf, @changes[..index]) is some(leaf) {
      grams == leaf.weight.units and least == lightest(@leaf, @changes[..index])
    }

    grams += change.movement.gain().units
    least = min(least, grams)
  }

  least
}

// The air that was ordered explains a loss if it predicts it to within this share.
const air_tolerance = 0.25

// A batch's response isn't learned well enough to tell apart misfits that are closer than this.
const response_error = 0.02

// What's in the trough at `reading`, or none if steady work and drying can't explain its weight.
//
// It matters when the water went, and the air often changes partway, since a removal that isn't yet
// recorded makes its batch look ready. So the loss follows the air if that explains it, and does so
// as well as the leaf's having gone on as it began. Otherwise it's even over time.
fn Gap.contents_at(self, reading: Reading, curve: Curve) -> Contents? {
  // An even loss counts each hour as one unit of exposure.
  even_air = Blow { power: 1.0, time: reading.at - @from }
  even_spells = spells_of(@changes, [even_air], @from, reading.at)
  even = try contents_after(@leaf, even_spells, reading.weight)

  // Air that never changed would give an even loss too.
  [first, _, ..] = curve.air_since_weighing else return even
  spells = spells_of(@changes, curve.air_since_weighing, @from, reading.at)
  by_air = contents_after(@leaf, spells, reading.weight) else return even

  air_misfit = curve.misfit(by_air.dried, spells.sum(spell => spell.exposure))
  even_misfit = curve.misfit(even.dried, first.power * hours(reading.at - @from))
  if air_misfit <= air_tolerance and air_misfit <= even_misfit + response_error {
    by_air
  } else {
    even
  }
}
