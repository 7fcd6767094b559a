// Decides each row from the keys that have been kept. A parent that's missing from an earlier table
// was dropped, but one in the row's own table may still be to come, so the row waits for it.
import ./gate { Gate, Pending }
import ./orphans { without_orphans }
import ./rows { Key, Row }

pub type Sieve { pub readonly gate: Gate = Gate(), arrivals: Int = 0 }

pub fn Sieve.new() -> Sieve { Sieve {} }
pub fn Sieve.has_waiting_rows(self) -> Bool { @gate.has_waiting_rows() }

spec fn has_parents(row: Row, keys: Set<Key>) -> Bool {
  every reference in row.references { keys.has(reference.target) }
}

pub fn Sieve.offer(edit self, take row: Row) {
  // A row whose parents were all kept is the next in the output, and nothing in it is blanked.
  claim if has_parents(old row, old @gate.kept.keys) {
    ((old @gate.kept).output() + [old row]).is_prefix_of(@gate.kept.output())
  }

  for edit reference in row.references {
    invariant if has_parents(old row, @gate.kept.keys) { row == old row }

    if reference.is_to_own_table or @gate.kept.keys.has(reference.target) { continue }
    if not reference.is_optional { return }
    reference.blank()
  }

  @arrivals += 1
  @gate.place(Pending { arrival: @arrivals, row })
}

// Decides the rows that are still waiting, now that no more of their parents can come.
pub fn Sieve.end_table(edit self) {
  claim not @has_waiting_rows()

  var survivors = without_orphans(@gate.take_waiting(), @gate.kept.keys)
  coming = Set.of(survivors.flat_map(pending => pending.row.keys))
  for edit pending in survivors {
    for edit reference in pending.row.references {
      is_lost = not (@gate.kept.keys.has(reference.target) or coming.has(reference.target))
      if is_lost and reference.is_optional { reference.blank() }
    }
  }

  for pending in take survivors { @gate.place(pending) }

  // What's left is in a cycle, or depends on one. In the dump's order, it loads as the dump did.
  @gate.admit_waiting()
}

// Returns the rows that can be written now.
pub fn Sieve.take_ready(edit self) -> List<Row> { @gate.take_ready() }
