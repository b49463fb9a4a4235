// Orders the batches for the rollers, and paces each one to be ready when its roller is free.
import ./charges {
  add_up, are_even, are_no_sooner, book, Charge, first_free, last_end, Opening, takes_turns,
}
import ./pacing { Demand, Heater, horizon, Pace }
import ./units { Heat, LeafWeight }

// A batch that's withering. `weight` is what there will be to roll. If it's partly rolled,
// `first_charge` is the id of its earliest charge.
pub data Candidate {
  batch: Text,
  demand: Demand,
  weight: LeafWeight,
  rolling_time: Duration,
  first_charge: Text? = none,
} where rolling_time > 0s

// A batch has no charges if there are no rollers, or it has no finishing time. `deadline` is the
// time that it's paced for.
pub data Entry {
  candidate: Candidate,
  pace: Pace,
  charges: List<Charge>,
  deadline: ProofOnly<Moment>,
}

pub fn Entry.heat(self) -> Heat { @pace.setting.heat(@candidate.demand.airflow) }

// Whether it has charges, and they ran out before its leaf did.
pub fn Entry.has_leaf_unplanned(self) -> Bool {
  not @charges.is_empty()
    and @charges.sum(charge => charge.weight_kg.units) < @candidate.weight.units
}

// When this roller is free again, once the `earlier` entries have had their turns.
spec fn free_after(earlier: [Entry], rollers: Map<Text, Opening>, name: Text) -> Moment? {
  last = earlier.last() else return rollers.get(name)?.free_at
  last_end(last.charges, name) else free_after(earlier[..earlier.size - 1], rollers, name)
}

// Whether the entry's deadline is the first time that the `earlier` ones leave a roller free, and
// its first charge is rolled then or as soon afterward as it's ready.
spec fn has_first_opening(entry: Entry, earlier: [Entry], rollers: Map<Text, Opening>) -> Bool {
  opaque

  (any name: Text { free_after(earlier, rollers, name) == entry.deadline })
    and (every name: Text {
      entry.deadline <= (free_after(earlier, rollers, name) else entry.deadline)
    })
    and if entry.charges.first() is some(first) and entry.pace.ready_at is some(ready) {
      first.starts_at == max(entry.deadline, ready)
    }
}

// Whether each batch is paced for the first roller to come free, with all the heat that those
// before it have left. With no rollers, it's paced to take a week.
pub spec fn is_well_paced(
  entries: [Entry],
  rollers: Map<Text, Opening>,
  capacity: Heat,
  now: Moment,
) -> Bool {
  every i, entry in entries {
    watts_left = capacity.units - entries[..i].sum(each => each.heat().units)
    entry.candidate.demand.is_well_paced(entry.pace.setting, entry.deadline - now, watts_left)
      and if rollers.is_empty() {
        entry.deadline == now + 168h
      } else {
        has_first_opening(entry, entries[..i], rollers)
      }
  }
}

// Returns the batches in the order that they get a roller and the heater. The partly rolled go
// first, by their first charges, and each next place goes to the one that could be ready soonest
// with the heat that's left. Ties keep their order. `rollers` is in order of name.
pub fn make(
  candidates: [Candidate],
  rollers: Map<Text, Opening>,
  capacity: Heat,
  now: Moment,
) -> List<Entry> {
  // Every batch is planned once.
  claim is_permutation(result.map(entry => entry.candidate), candidates)

  // The partly rolled go first, in the order of their first charges.
  claim every j in 0..result.size {
    every i in 0..j {
      if result[j].candidate.first_charge is some(later) {
        result[i].candidate.first_charge is some(earlier) and earlier <= later
      }
    }
  }

  // A batch that needs no more drying is ready now, and gets the least air.
  claim every entry in result {
    if entry.candidate.demand.exposure <= 0.0 { entry.pace.is_at_rest(now) }
  }

  // No two charges are on the same roller at once, whether of one batch or of two.
  claim every entry in result {
    every j in 0..entry.charges.size {
      every i in 0..j { takes_turns(entry.charges[i], entry.charges[j]) }
    }
  }

  claim every j in 0..result.size {
    every i in 0..j {
      every earlier in result[i].charges {
        every later in result[j].charges { takes_turns(earlier, later) }
      }
    }
  }

  // None is on a roller that's too small or isn't yet free, or is rolled while it's still too wet,
  // and each has the whole rolling time.
  claim every entry in result {
    every charge in entry.charges {
      charge.fits(rollers)
        and entry.pace.ready_at is some(ready)
        and ready <= charge.starts_at
        and charge.ends_at == charge.starts_at + entry.candidate.rolling_time
    }
  }

  // No finishing time is over a week away.
  claim every entry in result { (entry.pace.ready_at else now) <= now + 168h }

  // A batch that has a finishing time gets charges for its whole weight, if there's a roller.
  claim every entry in result {
    if entry.charges.is_empty() {
      rollers.is_empty() or entry.pace.ready_at is none
    } else {
      add_up(entry.charges, entry.candidate.weight)
    }
  }

  // Each batch's charges are as even as their rollers allow.
  claim every entry in result { are_even(entry.charges, rollers) }

  // The heater isn't overdrawn, and no leaf is scorched or left in still air.
  claim result.sum(entry => entry.heat().units) <= capacity.units
  claim every entry in result { entry.candidate.demand.is_safe(entry.pace.setting) }

  // No batch is hurried more than it needs, or late while there's air that it could have.
  claim is_well_paced(result, rollers, capacity, now)

  var queue = candidates.sorted_by(
    candidate => (candidate.first_charge is none, candidate.first_charge else "")
  )
  var entries = List<Entry>(), heater = Heater(capacity), openings = copy rollers
  for done in 0..candidates.size {
    invariant is_permutation(queue, candidates) and has_partly_rolled_first(queue)
    invariant identical(entries.map(entry => entry.candidate), queue[..done])
    invariant entries.sum(entry => entry.heat().units) + heater.spare.units == capacity.units
    invariant every name: Text {
      openings.get(name)?.free_at == free_after(entries, rollers, name)
    }

    invariant openings.size == rollers.size and are_no_sooner(openings, rollers)
    invariant every entry in entries {
      every booked in entry.charges {
        openings.get(booked.roller) is some(next) and booked.ends_at <= next.free_at
      }
    }

    bring_forward_soonest(edit queue, done, heater, now)
    candidate = queue[done]

    // With no roller to go to, a batch is paced to take a week.
    deadline = first_free(openings)?.1.free_at else now + horizon
    pace = heater.pace(candidate.demand, now, deadline)
    charges = match pace.ready_at {
      some(ready) => book(edit openings, candidate.weight, ready, candidate.rolling_time)
      none => []
    }

    entry = Entry { candidate, pace, charges, deadline: proof_only(deadline) }
    prove if not rollers.is_empty() { has_first_opening(entry, entries, rollers) }
    entries.push(entry)
  }

  entries
}

spec fn has_partly_rolled_first(queue: [Candidate]) -> Bool {
  every j in 0..queue.size {
    every i in 0..j {
      if queue[j].first_charge is some(later) {
        queue[i].first_charge is some(earlier) and earlier <= later
      }
    }
  }
}

// Gives this place to the batch from there on that could be ready soonest, unless a partly rolled
// one has it. The rest keep their order.
fn bring_forward_soonest(edit queue: List<Candidate>, place: Int, heater: Heater, now: Moment) {
  require 0 <= place < queue.size
  claim is_permutation(queue, old queue) and identical(queue[..place], (old queue)[..place])
  claim if has_partly_rolled_first(old queue) { has_partly_rolled_first(queue) }

  if queue[place].first_charge is not none { return }
  soonest = queue[place..].find_min_by(candidate => heater.fewest_hours(candidate.demand, now))
    else panic("there's a batch in this place")
  for index in reverse place..place + soonest { queue.swap(index, index + 1) }
}
