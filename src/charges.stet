// Splits a batch into even charges that fit the rollers, and books a roller for each.
import json { Json }
import ./shares { share_evenly }
import ./units { Kilograms, LeafWeight }

const max_charges = 100

// When a roller is next free, and the most that it takes, if it has a limit.
pub data Opening { free_at: Moment, capacity: LeafWeight? = none }

pub data Charge { roller: Text, starts_at: Moment, ends_at: Moment, weight_kg: LeafWeight }
pub Charge is Json

// Whether the later charge waits for the earlier one, if they share a roller.
pub spec fn takes_turns(earlier: Charge, later: Charge) -> Bool {
  if earlier.roller == later.roller { earlier.ends_at <= later.starts_at }
}

// Whether the charge's roller is free by its start, and can take its weight.
pub spec fn Charge.fits(self, rollers: Map<Text, Opening>) -> Bool {
  rollers.get(@roller) is some(opening)
    and opening.free_at <= @starts_at
    and @weight_kg <= (opening.capacity else @weight_kg)
}

// Whether the charges come to this weight, or else there are 100 of them and they come to less.
pub spec fn add_up(charges: [Charge], weight: LeafWeight) -> Bool {
  grams = charges.sum(charge => charge.weight_kg.units)
  charges.size <= 100 and (grams == weight.units or (charges.size == 100 and grams < weight.units))
}

// Whether no charge whose roller has room is lighter than a later one, or over a gram lighter than
// an earlier one.
pub spec fn are_even(charges: [Charge], rollers: Map<Text, Opening>) -> Bool {
  every i, charge in charges {
    every j, other in charges {
      rollers.get(charge.roller)?.capacity == charge.weight_kg
        or other.weight_kg.units <= charge.weight_kg.units + if j < i { 1 } else { 0 }
    }
  }
}

// Whether these differ in nothing but their weights.
spec fn are_same_turns(charges: [Charge], before: [Charge]) -> Bool {
  charges.size == before.size and every i, charge in charges {
    charge == Charge { ..before[i], weight_kg: charge.weight_kg }
  }
}

// When the last of these charges that's on this roller ends.
pub spec fn last_end(charges: [Charge], name: Text) -> Moment? {
  last = try charges.last()
  if last.roller == name { last.ends_at } else { last_end(charges[..charges.size - 1], name) }
}

proof fn same_turns_end_alike(charges: [Charge], before: [Charge]) {
  require are_same_turns(charges, before)
  claim every name: Text { last_end(charges, name) == last_end(before, name) }

  if not charges.is_empty() {
    same_turns_end_alike(charges[..charges.size - 1], before[..before.size - 1])
  }
}

// Whether these are the same rollers as `before`, and none is free any sooner.
pub spec fn are_no_sooner(rollers: Map<Text, Opening>, before: Map<Text, Opening>) -> Bool {
  every name: Text {
    if rollers.get(name) is some(later) {
      before.get(name) is some(first)
        and first.free_at <= later.free_at
        and first.capacity == later.capacity
    }
  }
}

// Gives each charge to the roller that's free first, and moves that roller's opening past it. It
// books as many as it would take if each filled its roller, and then evens out their weights.
pub fn book(
  edit rollers: Map<Text, Opening>,
  weight: LeafWeight,
  ready_at: Moment,
  rolling_time: Duration,
) -> List<Charge> {
  require rolling_time > 0s
  claim if (old rollers).is_empty() { result.is_empty() } else { add_up(result, weight) }
  claim are_even(result, old rollers)
  claim every j in 0..result.size {
    every i in 0..j { takes_turns(result[i], result[j]) }
  }

  claim every charge in result {
    charge.fits(old rollers)
      and ready_at <= charge.starts_at
      and charge.ends_at == charge.starts_at + rolling_time
      and rollers.get(charge.roller) is some(next)
      and charge.ends_at <= next.free_at
  }

  claim if result.first() is some(first) {
    first_free(old rollers) is some((_, opening))
      and first.starts_at == max(opening.free_at, ready_at)
  }

  claim rollers.size == (old rollers).size and are_no_sooner(rollers, old rollers)
  claim every name: Text {
    rollers.get(name)?.free_at == (last_end(result, name) else (old rollers).get(name)?.free_at)
  }

  var charges = List<Charge>(), left: Kilograms = weight
  while left > 0 and charges.size < max_charges {
    invariant left >= 0
      and charges.sum(charge => charge.weight_kg.units) + left.units == weight.units
    invariant rollers.size == (old rollers).size and are_no_sooner(rollers, old rollers)
    invariant every j in 0..charges.size {
      every i in 0..j { takes_turns(charges[i], charges[j]) }
    }

    invariant every charge in charges {
      charge.fits(old rollers)
        and ready_at <= charge.starts_at
        and charge.ends_at == charge.starts_at + rolling_time
        and rollers.get(charge.roller) is some(next)
        and charge.ends_at <= next.free_at
    }

    invariant if charges.is_empty() { identical(rollers, old rollers) }

    (name, opening) = first_free(rollers) else break
    starts_at = max(opening.free_at, ready_at)
    ends_at = starts_at + rolling_time
    weight_kg = min(left, opening.capacity else left)
    rollers[name] = Opening { ..opening, free_at: ends_at }
    charges.push(Charge { roller: name, starts_at, ends_at, weight_kg })
    left -= weight_kg
  }

  evened(charges, rollers)
}

// Shares the charges' total weight among them, as evenly as their rollers' capacities allow.
fn evened(take charges: List<Charge>, rollers: Map<Text, Opening>) -> List<Charge> {
  proved require every charge in charges {
    charge.weight_kg <= (rollers.get(charge.roller)?.capacity else charge.weight_kg)
  }

  claim are_even(result, rollers) and are_same_turns(result, old charges)
  claim every name: Text { last_end(result, name) == last_end(old charges, name) }
  claim result.sum(charge => charge.weight_kg.units)
    == (old charges).sum(charge => charge.weight_kg.units)
  claim every charge in result {
    charge.weight_kg <= (rollers.get(charge.roller)?.capacity else charge.weight_kg)
  }

  total = charges.sum(charge => charge.weight_kg.units)
  limits = charges.map(charge => rollers.get(charge.roller)?.capacity?.units else total)
  for index, grams in share_evenly(total, limits) {
    charges[index].weight_kg = Kilograms.units(grams)
  }

  proof same_turns_end_alike(charges, old charges)
  charges
}

// A tie goes to the one that's earlier in the map.
pub fn first_free(rollers: Map<Text, Opening>) -> (Text, Opening)? {
  claim (result is none) == rollers.is_empty()
  claim if result is some((name, opening)) { rollers.get(name) == opening }
  claim if result is some((_, opening)) {
    every name: Text { opening.free_at <= (rollers.get(name) else opening).free_at }
  }

  var first: (Text, Opening)? = none
  for name, opening in rollers {
    if not (first is some((_, earliest)) and earliest.free_at <= opening.free_at) {
      first = (name, opening)
    }
  }

  first
}
