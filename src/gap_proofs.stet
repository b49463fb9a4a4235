// The lemmas behind `Gap.closed_by`'s claim. Its loop keeps the leaf close to what the records
// alone would leave, and these say that neither drying nor moving leaf can open a wider difference.
part of wither

// What's known of the leaf once `count` of the changes, and the losses before them, are done.
spec fn Gap.is_on_track(
  self,
  lost: Kilograms,
  losses: [Kilograms],
  count: Int,
  leaf: Leaf,
) -> Bool {
  opaque

  least = lightest(@leaf, @changes) - lost.units.abs()
  0 <= count <= @changes.size < losses.size
    and if as_recorded(@leaf, @changes) is not none {
      as_recorded(@leaf, @changes[..count]) is some(recorded)
        and leaf.weight.units == recorded.weight.units - losses[..count].sum(loss => loss.units)
        and (if least > 0 { is_explained_by_water(leaf, recorded, least, 3 * count) })
        and (if lost >= 0
            and (every i in 0..count { @changes[i].movement is not :added(_, some(_)) }) {
              leaf.dry_share() >= recorded.dry_share()
            })
        and (if (every i in 0..count { @changes[i].movement is :added(_, some(_)) }) {
          leaf.dry_micrograms == recorded.dry_micrograms
        })
    }
}

proof fn stays_on_track(
  gap: Gap,
  lost: Kilograms,
  losses: [Kilograms],
  index: Int,
  leaf: Leaf,
  drier: Leaf,
) {
  require 0 <= index < gap.changes.size < losses.size, is_split(lost, losses)
  require gap.is_on_track(lost, losses, index, leaf)
  require drier.weight.units == leaf.weight.units - losses[index].units,
    leaf.weighed(drier.weight) == drier
  claim if gap.changes[index].movement.applied_to(drier) is some(moved) {
    gap.is_on_track(lost, losses, index + 1, moved)
  }

  least = lightest(gap.leaf, gap.changes) - lost.units.abs()
  passes_through(gap.leaf, gap.changes, index)
  is_part_of_loss(losses, lost, index)
  if as_recorded(gap.leaf, gap.changes) is not none
      and as_recorded(gap.leaf, gap.changes[..index]) is some(recorded) {
    if least > 0 {
      drying_is_explained(leaf, drier, recorded, least, 3 * index)
      moving_keeps_it_explained(gap.changes[index].movement, drier, recorded, least, 3 * index + 1)
    }
  }
}

proof fn ends_on_track(gap: Gap, lost: Kilograms, losses: [Kilograms], leaf: Leaf, closed: Leaf) {
  require losses.size == gap.changes.size + 1, is_split(lost, losses)
  require gap.is_on_track(lost, losses, gap.changes.size, leaf),
    leaf.weighed(closed.weight) == closed
  claim if as_recorded(gap.leaf, gap.changes) is some(recorded)
      and lost == recorded.weight - closed.weight {
    gap.may_close_as(closed, recorded)
  }

  least = lightest(gap.leaf, gap.changes) - lost.units.abs()
  is_part_of_loss(losses, lost, gap.changes.size)
  if as_recorded(gap.leaf, gap.changes) is some(recorded)
      and lost == recorded.weight - closed.weight
      and least > 0 {
    drying_is_explained(leaf, closed, recorded, least, 3 * gap.changes.size)
  }
}

proof fn passes_through(leaf: Leaf, changes: [LeafChange], count: Int) {
  require 0 <= count <= changes.size
  claim if as_recorded(leaf, changes) is not none {
    as_recorded(leaf, changes[..count]) is some(then)
      and then.weight.units >= lightest(leaf, changes)
  }

  if count < changes.size { passes_through(leaf, changes[..changes.size - 1], count) }
}

// Whether the parts add up to the whole, and none has the other sign.
spec fn is_split(whole: Kilograms, parts: [Kilograms]) -> Bool {
  parts.sum(each => each.units) == whole.units and every each in parts {
    if whole >= 0 { each >= 0 } else { each <= 0 }
  }
}

proof fn is_part_of_loss(losses: [Kilograms], lost: Kilograms, index: Int) {
  require is_split(lost, losses), 0 <= index < losses.size

  spec before = losses[..index].sum(loss => loss.units)
  spec after = before + losses[index].units
  claim if lost >= 0 {
    0 <= before <= after <= lost.units
  } else {
    lost.units <= after <= before <= 0
  }

  claim if index == losses.size - 1 { after == lost.units }
}

proof fn drying_is_explained(leaf: Leaf, drier: Leaf, recorded: Leaf, grams: Int, rounding: Int) {
  require drier.dry_micrograms == leaf.dry_micrograms
  require 0 < grams <= min(leaf.weight.units, drier.weight.units)
  require drier.weight <= leaf.weight <= recorded.weight
    or recorded.weight <= leaf.weight <= drier.weight
  require is_explained_by_water(leaf, recorded, grams, rounding)
  claim is_explained_by_water(drier, recorded, grams, rounding + 1)

  share_rises_with_loss(
    leaf.dry_share(),
    leaf.weight.units,
    drier.dry_share(),
    drier.weight.units,
    grams,
  )
  share_rises_with_loss(
    drier.dry_share(),
    drier.weight.units,
    leaf.dry_share(),
    leaf.weight.units,
    grams,
  )
}

proof fn share_rises_with_loss(
  share: Int,
  weight: Int,
  new_share: Int,
  new_weight: Int,
  grams: Int,
) {
  require 0 <= share < 1_000_000, 0 < grams <= new_weight
  require new_share * new_weight <= (share + 1) * weight
  claim (new_share - share - 1) * grams <= 1_000_000 * (weight - new_weight).abs()
}

proof fn moving_keeps_it_explained(
  movement: Movement,
  one: Leaf,
  other: Leaf,
  grams: Int,
  rounding: Int,
) {
  require 0 < grams <= min(one.weight.units, other.weight.units), rounding >= 0
  require is_explained_by_water(one, other, grams, rounding)
  claim if movement.applied_to(one) is some(first) and movement.applied_to(other) is some(second) {
    is_explained_by_water(first, second, grams, rounding + 2)
  }

  if movement is :added(added, some(given))
      and movement.applied_to(one) is some(first)
      and movement.applied_to(other) is some(second) {
    base = 1_000_000 - given.units * 100
    mixing_narrows(
      one.weight.units,
      one.dry_share() + 1 - base,
      first.dry_share() - base,
      other.weight.units,
      other.dry_share() - base,
      second.dry_share() + 1 - base,
      added.units,
      grams,
      rounding + 1,
    )
    mixing_narrows(
      other.weight.units,
      other.dry_share() + 1 - base,
      second.dry_share() - base,
      one.weight.units,
      one.dry_share() - base,
      first.dry_share() + 1 - base,
      added.units,
      grams,
      rounding + 1,
    )
  }
}

// The same leaf is added to a `high` batch and a `low` one. Each share is measured from that of the
// added leaf, so mixing only scales it down.
proof fn mixing_narrows(
  high_weight: Int,
  high: Int,
  high_mixed: Int,
  low_weight: Int,
  low: Int,
  low_mixed: Int,
  added: Int,
  grams: Int,
  rounding: Int,
) {
  spec limit = 1_000_000 * (high_weight - low_weight).abs()

  require 0 < grams <= min(high_weight, low_weight),
    added > 0,
    rounding >= 0,
    low.abs() <= 1_000_000
  require high_mixed * (high_weight + added) <= high * high_weight
  require low_mixed * (low_weight + added) >= low * low_weight
  require (high - low - rounding) * grams <= limit

  claim (high_mixed - low_mixed - rounding) * grams <= limit

  (high_total, low_total) = (high_weight + added, low_weight + added)
  (was, now) = (high - low - rounding, high_mixed - low_mixed - rounding)
  prove low * (high_weight - low_weight) <= limit

  // The new difference is a weighted mean of the old one, and of what the unequal weights add.
  prove now * high_total * low_total <= was * high_weight * low_total + limit * added
  mul_monotonic(now * high_total * low_total, was * high_weight * low_total + limit * added, grams)
  mul_monotonic(was * grams, limit, high_weight * low_total)
  mul_monotonic(grams, low_total, limit * added)
}
