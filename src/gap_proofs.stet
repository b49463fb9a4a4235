// The lemmas behind `Gap.may_close_as`, which limit how far lost water moves the moisture.
part of gap

// A gap may always close as the leaf that its records leave, with more or less water.
pub proof fn same_dry_matter_closes(gap: Gap, recorded: Leaf, leaf: Leaf) {
  require leaf.dry_micrograms == recorded.dry_micrograms
  claim if as_recorded(gap.leaf, gap.changes) == recorded { gap.may_close_as(leaf, recorded) }

  least = lightest(gap.leaf, gap.changes) - (recorded.weight.units - leaf.weight.units).abs()
  if least > 0 and as_recorded(gap.leaf, gap.changes) == recorded {
    drying_is_explained(recorded, leaf, least)
  }
}

proof fn drying_is_explained(leaf: Leaf, drier: Leaf, grams: Int) {
  require drier.dry_micrograms == leaf.dry_micrograms
  require 0 < grams <= min(leaf.weight.units, drier.weight.units)
  claim is_explained_by_water(drier, leaf, grams)

  share_rises_with_loss(
    leaf.dry_share(),
    leaf.weight.units,
    drier.dry_share(),
    drier.weight.units,
    grams,
  )
  share_rises_with_loss(
    drier.dry_share(),
    drier.weight.units,
    leaf.dry_share(),
    leaf.weight.units,
    grams,
  )
}

proof fn share_rises_with_loss(
  share: Int,
  weight: Int,
  new_share: Int,
  new_weight: Int,
  grams: Int,
) {
  require 0 <= share < 1_000_000, 0 < grams <= new_weight
  require new_share * new_weight <= (share + 1) * weight
  claim (new_share - share - 1) * grams <= 1_000_000 * (weight - new_weight).abs()
}
