// A batch may be recorded while workers are still laying its leaf out in the trough.
//
// A first weight that's over 1% short shows that they were. Drying is then measured afresh from
// each usable weight that's the heaviest yet, so that the rest of the load isn't taken for water.
import ./units { LeafWeight, ScaleWeight }

const longest_spreading = 30m

// `heaviest` is 0 until the first usable weight.
pub type Spreading {
  loaded: LeafWeight,
  until: Moment,
  heaviest: ScaleWeight = 0,
  is_over: Bool = false,
}

pub fn Spreading.new(loaded: LeafWeight, loaded_at: Moment) -> Spreading {
  Spreading { loaded, until: loaded_at + longest_spreading }
}

// From now on, all the leaf that was loaded is taken to be in the trough.
pub fn Spreading.end(edit self) { @is_over = true }

// Notes a usable weight, and returns whether drying is to be measured afresh from it.
pub fn Spreading.note_weight(edit self, weight: ScaleWeight, at: Moment) -> Bool {
  began_whole = @heaviest == 0 and weight.units * 100 >= @loaded.units * 99
  if began_whole or at > @until { @end() }
  if @is_over or weight <= @heaviest { return false }
  @heaviest = weight
  true
}
