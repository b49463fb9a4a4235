// The mass balance of the leaf in a trough. Drying takes only water, so while nobody handles the
// leaf its dry matter stays the same, and its weight tells its moisture. Adding or removing leaf
// changes the dry matter along with the weight.
import ./units { Kilograms, LeafWeight, Moisture, Percent, ScaleWeight }

pub type Leaf { pub readonly weight: LeafWeight, pub readonly dry_micrograms: Size }
  claim is_possible(@weight, @dry_micrograms)

// Whether leaf of this weight and dry matter would have a moisture of 1% to 99%.
fn is_possible(weight: LeafWeight, dry_micrograms: Int) -> Bool {
  weight.units * 10_000 <= dry_micrograms <= weight.units * 990_000
}

fn dry_micrograms_in(weight: LeafWeight, moisture: Moisture) -> Size {
  weight.units * (10_000 - moisture.units) * 100
}

pub fn Leaf.new(weight: LeafWeight, moisture: Moisture) -> Leaf {
  claim result.weight == weight and result.moisture() == moisture

  Leaf { weight, dry_micrograms: dry_micrograms_in(weight, moisture) }
}

// The leaf that a scale shows, if it has this `dry_share`, or none if no leaf could.
pub fn Leaf.with_dry_share(shown: ScaleWeight, share: Int) -> Leaf? {
  claim if result is some(leaf) { leaf.weight == shown and leaf.dry_share() == share }

  weight = try LeafWeight.of(shown)
  dry_micrograms = weight.units * share
  if is_possible(weight, dry_micrograms) { Leaf { weight, dry_micrograms } } else { none }
}

// The dry matter in each gram of leaf, in micrograms.
pub fn Leaf.dry_share(self) -> Int { @dry_micrograms / @weight.units }

pub fn Leaf.moisture(self) -> Moisture {
  // It's the water's share of the weight, to within 0.0051 percentage points.
  spec water_micrograms = @weight.units * 1_000_000 - @dry_micrograms
  claim (result.units * 100 * @weight.units - water_micrograms).abs() <= 51 * @weight.units

  Percent.units((1_000_000 - @dry_share() + 50) / 100)
}

// What it will weigh at `target`, rounded up to a gram, or its present weight if that's less.
pub fn Leaf.weight_at(self, target: Moisture) -> LeafWeight {
  // At that weight it's at least as wet as the target, and a gram lighter it would be drier.
  spec dry_per_gram = 1_000_000 - target.units * 100
  claim result == @weight or (result < @weight and @dry_micrograms <= result.units * dry_per_gram)
  claim (result.units - 1) * dry_per_gram < @dry_micrograms

  grams = @dry_micrograms.ceil_div(dry_micrograms_in(0.001, target))
  Kilograms.units(min(grams, @weight.units))
}

// The same leaf at the weight that a scale shows, or none if water alone can't explain that weight.
pub fn Leaf.weighed(self, shown: ScaleWeight) -> Leaf? {
  claim (result is not none) == (shown.units * 10_000 <= @dry_micrograms <= shown.units * 990_000)
  claim if shown == @weight { result == self }
  claim if result is some(leaf) {
    leaf.weight == shown and leaf.dry_micrograms == @dry_micrograms
  }

  claim if result is some(leaf) and shown <= @weight { leaf.dry_share() >= @dry_share() }

  weight = try LeafWeight.of(shown)
  if is_possible(weight, @dry_micrograms) { Leaf { ..self, weight } } else { none }
}

// What's left once `removed` is taken out, or none if nothing would be.
pub fn Leaf.without(self, removed: LeafWeight) -> Leaf? {
  claim (result is none) == (removed >= @weight)
  claim if result is some(left) {
    left.weight == @weight - removed and left.moisture() == @moisture()
  }

  @resized(try LeafWeight.of(@weight - removed))
}

// The mixture once `added` is put in, or none if that's more than a trough's scale can show. Leaf
// whose `moisture` isn't given counts as being as wet as the rest.
pub fn Leaf.mixed_with(self, added: LeafWeight, moisture: Moisture?) -> Leaf? {
  claim (result is none) == (@weight + added > 100_000)
  claim if result is some(mixed) { mixed.weight == @weight + added }
  claim if result is some(mixed) and moisture is none { mixed.moisture() == @moisture() }
  claim if result is some(mixed) and moisture is some(given) {
    min(given, @moisture()) <= mixed.moisture() <= max(given, @moisture())
  }

  weight = try LeafWeight.of(@weight + added)
  given = moisture else return @resized(weight)
  Leaf { weight, dry_micrograms: @dry_micrograms + dry_micrograms_in(added, given) }
}

fn Leaf.resized(self, weight: LeafWeight) -> Leaf {
  claim result.weight == weight and result.dry_share() == @dry_share()

  Leaf { weight, dry_micrograms: weight.units * @dry_share() }
}
