// Orders the batches for the rollers, and paces each one to be ready when its roller is free.
import ./pacing { Demand, Heater, horizon, Pace }
import ./units { Heat }

// A batch that's withering.
pub data Candidate { batch: Text, demand: Demand, rolling_time: Duration } where rolling_time > 0s

pub data Slot { roller: Text, starts_at: Moment, ends_at: Moment }

// A batch has no slot if there are no rollers, or it has no finishing time. `deadline` is the time
// that it's paced for.
pub data Entry { candidate: Candidate, pace: Pace, slot: Slot?, deadline: ProofOnly<Moment> }

pub fn Entry.heat(self) -> Heat { @pace.setting.heat(@candidate.demand.airflow) }

// Whether the later entry waits for the earlier one, if they share a roller.
spec fn takes_turns(earlier: Entry, later: Entry) -> Bool {
  if earlier.slot is some(first) and later.slot is some(second) and first.roller == second.roller {
    first.ends_at <= second.starts_at
  } else {
    true
  }
}

// When this roller is free again, once the `earlier` entries have had their turns.
spec fn free_after(earlier: [Entry], rollers: Map<Text, Moment>, name: Text) -> Moment? {
  last = earlier.last() else return rollers.get(name)
  if last.slot is some(slot) and slot.roller == name { return slot.ends_at }
  free_after(earlier[..earlier.size - 1], rollers, name)
}

// Whether the entry's deadline is the first time that the `earlier` ones leave a roller free, and
// it's rolled then or as soon afterward as it's ready.
spec fn has_first_opening(entry: Entry, earlier: [Entry], rollers: Map<Text, Moment>) -> Bool {
  opaque

  (any name: Text { free_after(earlier, rollers, name) == entry.deadline })
    and (every name: Text {
      entry.deadline <= (free_after(earlier, rollers, name) else entry.deadline)
    })
    and if entry.slot is some(slot) and entry.pace.ready_at is some(ready) {
      slot.starts_at == max(entry.deadline, ready)
    }
}

// Whether each batch is paced for the first roller to come free, with all the heat that those
// before it have left. With no rollers, it's paced to take a week.
pub spec fn is_well_paced(
  entries: [Entry],
  rollers: Map<Text, Moment>,
  capacity: Heat,
  now: Moment,
) -> Bool {
  every i, entry in entries {
    watts_left = capacity.units - entries[..i].sum(each => each.heat().units)
    entry.candidate.demand.is_well_paced(entry.pace.setting, entry.deadline - now, watts_left)
      and if rollers.is_empty() {
        entry.deadline == now + 168h
      } else {
        has_first_opening(entry, entries[..i], rollers)
      }
  }
}

// Returns the batches in the order that they get a roller and the heater. Those that could be ready
// soonest go first, and ties keep their order. `rollers` says when each roller is next free.
pub fn make(
  candidates: [Candidate],
  rollers: Map<Text, Moment>,
  capacity: Heat,
  now: Moment,
) -> List<Entry> {
  // Every batch is planned once.
  claim is_permutation(result.map(entry => entry.candidate), candidates)

  // No two batches are on the same roller at once, and none is on a roller that isn't yet free.
  claim every j in 0..result.size {
    every i in 0..j { takes_turns(result[i], result[j]) }
  }

  claim every entry in result {
    if entry.slot is some(slot) {
      rollers.get(slot.roller) is some(free) and free <= slot.starts_at
    }
  }

  // No batch is rolled while it's still too wet.
  claim every entry in result {
    if entry.slot is some(slot) {
      entry.pace.ready_at is some(ready) and ready <= slot.starts_at
    }
  }

  // No finishing time is over a week away.
  claim every entry in result { (entry.pace.ready_at else now) <= now + 168h }

  // A batch that has a finishing time gets a roller, if there is one, for its whole rolling time.
  claim every entry in result {
    match entry.slot {
      some(slot) => slot.ends_at == slot.starts_at + entry.candidate.rolling_time
      none => rollers.is_empty() or entry.pace.ready_at is none
    }
  }

  // The heater isn't overdrawn, and no leaf is scorched or left in still air.
  claim result.sum(entry => entry.heat().units) <= capacity.units
  claim every entry in result { entry.candidate.demand.is_safe(entry.pace.setting) }

  // No batch is hurried more than it needs, or late while there's air that it could have.
  claim is_well_paced(result, rollers, capacity, now)

  queue = candidates.sorted_by(candidate => fewest_hours(candidate.demand, capacity))
  var entries = List<Entry>(), heater = Heater(capacity), free_at = copy rollers
  for done, candidate in queue {
    invariant identical(entries.map(entry => entry.candidate), queue[..done])
    invariant entries.sum(entry => entry.heat().units) + heater.spare.units == capacity.units
    invariant every name: Text { free_at.get(name) == free_after(entries, rollers, name) }
    invariant free_at.size == rollers.size
    invariant every name: Text {
      if free_at.get(name) is some(later) { rollers.get(name) is some(first) and first <= later }
    }

    invariant every entry in entries {
      if entry.slot is some(booked) {
        free_at.get(booked.roller) is some(next) and booked.ends_at <= next
      }
    }

    roller = first_free(free_at)

    // With no roller to go to, a batch is held back.
    deadline = roller?.1 else now + horizon
    pace = heater.pace(candidate.demand, now, deadline)
    var slot: Slot? = none
    if roller is some((name, free)) and pace.ready_at is some(ready) {
      starts_at = max(free, ready)
      ends_at = starts_at + candidate.rolling_time
      free_at[name] = ends_at
      slot = Slot { roller: name, starts_at, ends_at }
    }

    entries.push(Entry { candidate, pace, slot, deadline: proof_only(deadline) })
  }

  entries
}

fn fewest_hours(demand: Demand, capacity: Heat) -> F64 {
  demand.hours_at(demand.air.strongest(demand.limit, demand.airflow, capacity))
}

fn first_free(free_at: Map<Text, Moment>) -> (Text, Moment)? {
  claim (result is none) == free_at.is_empty()
  claim if result is some((name, at)) { free_at.get(name) == at }
  claim if result is some((_, at)) {
    every name: Text { at <= (free_at.get(name) else at) }
  }

  var first: (Text, Moment)? = none
  for name, at in free_at {
    if not (first is some((_, earliest)) and earliest <= at) { first = (name, at) }
  }

  first
}
