// A batch's history is its readings and leaf changes. This reads one from the store, and says what
// it means for a saved estimate to agree with it.
part of state

spec fn rows_of<V: Exact>(entries: [((Text, Text), V)], id: Str) -> [V] {
  entries.filter(entry => entry.0.0 == id).map(entry => entry.1)
}

// A batch's rows in this table, in the order that they were saved.
fn history<V: Copy + Owned + store.Row, By: store.Indexes<(Text, Text), V>>(
  rows: store.Table<(Text, Text), V, store.InMemory, By>,
  id: Str,
) -> List<V> {
  claim identical(result, rows_of(rows.entries(), id))

  var values = List<V>()
  spec var seen = rows.entries()[..0]
  for row in rows.all().under(id) {
    invariant identical(values, seen.map(entry => entry.1))
    invariant seen.strictly_sorted((a, b) => a.0 < b.0)
    invariant every entry in seen {
      entry.0.0 == id and identical(rows.row(entry.0), some(entry.1))
    }

    invariant every key: (Text, Text) {
      if _rest.rows_left().has(key) {
        every entry in seen { entry.0 < key }
      } else if key.0 == id and rows.row(key) is not none {
        any entry in seen { entry.0 == key }
      }
    }

    value = row.value()
    spec seen = seen + [(row.key(), value)]
    values.push(value)
  }

  proof same_members_sorted(
    seen,
    rows.entries().filter(entry => entry.0.0 == id),
    (a, b) => a.0 < b.0,
  )
  values
}

proof fn same_rows_same_history<V: Copy + Owned + store.Row>(
  one: store.Table<(Text, Text), V>,
  other: store.Table<(Text, Text), V>,
  id: Text,
) {
  require every key: (Text, Text) {
    if key.0 == id { identical(one.row(key), other.row(key)) }
  }

  claim identical(rows_of(one.entries(), id), rows_of(other.entries(), id))

  same_members_sorted(
    one.entries().filter(entry => entry.0.0 == id),
    other.entries().filter(entry => entry.0.0 == id),
    (a, b) => a.0 < b.0,
  )
}

// Whether the batch's saved estimate is the one that its recipe and this history give.
spec fn is_estimated_from(batch: Batch, changes: [LeafChange], readings: [Reading]) -> Bool {
  opaque

  // Code can't be given a list that's any longer.
  changes.size <= 1 << 48
    and readings.size <= 1 << 48
    and if estimate_from(
      batch.loaded_weight, batch.loaded_moisture, batch.loaded_at, batch.recipe, changes, readings,
    ) returns fresh {
      identical(fresh, some(batch.estimate))
    }
}

// Whether `batch` has the estimate that comes of all the leaf changes under this id, and just the
// readings from before `cutoff`.
pub spec fn State.gives_estimate_before(self, id: Str, batch: Batch, cutoff: Moment) -> Bool {
  is_estimated_from(
    batch,
    rows_of(@leaf_changes.entries(), id),
    rows_of(@readings.entries(), id).filter(reading => reading.at < cutoff),
  )
}

// Whether the weighing that the batch's saved estimate goes by is from between these times.
pub spec fn State.was_weighed_within(self, id: Str, from: Moment, to: Moment) -> Bool {
  @batches.row(id) is some(batch) and batch.estimate.weighed_at is some(at) and from <= at <= to
}

// Whether each withering batch's estimate is up to date. An id that's unused has no history, so a
// batch that's loaded under it starts with none.
spec fn State.is_up_to_date(self) -> Bool {
  estimates_agree(@batches.contents(), @leaf_changes.entries(), @readings.entries())
}

// This takes just what it reads, so a change to any other table plainly leaves it alone.
spec fn estimates_agree(
  batches: SpecMap<Text, Batch>,
  all_changes: [((Text, Text), LeafChange)],
  all_readings: [((Text, Text), Reading)],
) -> Bool {
  opaque

  every id: Text {
    changes = rows_of(all_changes, id)
    readings = rows_of(all_readings, id)
    match batches.get(id) {
      some(batch) => if batch.stage is :withering { is_estimated_from(batch, changes, readings) }
      none => changes.size == 0 and readings.size == 0
    }
  }
}

pub proof fn new_state_is_up_to_date() { claim State {}.is_up_to_date() }
