// Leaf that workers add to a trough or take from it.
import ./leaf { Leaf }
import ./units { Kilograms, LeafWeight, Moisture }

pub type Movement = added(weight: LeafWeight, moisture: Moisture?) | removed(LeafWeight)

pub fn Movement.applied_to(self, leaf: Leaf) -> Leaf? {
  claim if result is some(moved) {
    moved.weight == leaf.weight + @gain() and match self {
      :added(weight, some(given)) =>
        moved.dry_micrograms == leaf.dry_micrograms + weight.units * (1_000_000 - given.units * 100)
      else => moved.dry_share() == leaf.dry_share()
    }
  }

  match self {
    :added(weight, moisture) => leaf.mixed_with(weight, moisture)
    :removed(weight) => leaf.without(weight)
  }
}

pub fn Movement.gain(self) -> Kilograms {
  match self {
    :added(weight, _) => weight
    :removed(weight) => -weight
  }
}

// Any other leaf that's moved counts as being as wet as the rest.
pub fn Movement.has_own_moisture(self) -> Bool { self is :added(_, some(_)) }

// A charge is a removal that names the `roller` that took it.
pub data LeafChange {
  movement: Movement,
  started_at: Moment,
  finished_at: Moment,
  roller: Text? = none,
} where started_at <= finished_at

// A leaf change as it's replayed. A reading between `from` and `until` may show any part of it.
pub data Handling {
  movement: Movement,
  started_at: Moment,
  finished_at: Moment,
  from: Moment,
  until: Moment,
}

// Claims say this in place of `Movement.has_own_moisture`, so that they check that too.
pub spec fn states_moisture(change: Handling) -> Bool { change.movement is :added(_, some(_)) }
