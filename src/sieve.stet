// Decides each row from the keys that have been kept. A parent that's missing from an earlier table
// was dropped, but one in the row's own table may still be to come, so the row waits for it.
import ./gate { Gate, Pending, rows_of }
import ./kept { Kept, has_key, is_complete, order_is_no_matter }
import ./orphans { is_supported, supplies, without_orphans }
import ./rows { Key, Row }

pub type Sieve { pub readonly gate: Gate = Gate(), arrivals: Int = 0 }

pub fn Sieve.new() -> Sieve { Sieve {} }
pub fn Sieve.has_waiting_rows(self) -> Bool { @gate.has_waiting_rows() }

spec fn has_parents(row: Row, keys: Set<Key>) -> Bool {
  every reference in row.references { keys.has(reference.target) }
}

pub fn Sieve.offer(edit self, take row: Row) {
  // A row whose parents were all kept is the next in the output, and nothing in it is blanked.
  claim if has_parents(old row, old @gate.kept.keys) {
    ((old @gate.kept).output() + [old row]).is_prefix_of(@gate.kept.output())
  }

  for edit reference in row.references {
    invariant if has_parents(old row, @gate.kept.keys) { row == old row }

    if reference.is_to_own_table or @gate.kept.keys.has(reference.target) { continue }
    if not reference.is_optional { return }
    reference.blank()
  }

  @arrivals += 1
  @gate.place(Pending { arrival: @arrivals, row })
}

// Decides the rows that are still waiting, now that no more of their parents can come.
pub fn Sieve.end_table(edit self) {
  claim not @has_waiting_rows()

  var survivors = without_orphans(@gate.take_waiting(), @gate.kept.keys)
  spec unblanked = survivors
  blank_lost(edit survivors, @gate.kept.keys)
  proof survivors_are_complete(@gate.kept, unblanked, survivors)
  spec all = @gate.kept.output() + rows_of(survivors)
  @gate.place_all(survivors)
  proof order_is_no_matter(@gate.rows(), all)

  // What's left is in a cycle, or depends on one. In the dump's order, it loads as the dump did.
  @gate.admit_waiting()
}

// Returns the rows that can be written now.
pub fn Sieve.take_ready(edit self) -> List<Row> { @gate.take_ready() }

spec fn is_blanked_version(after: [Pending], before: [Pending], kept_keys: Set<Key>) -> Bool {
  after.size == before.size and every at in 0..after.size {
    after[at].row.is_blanking_of(before[at].row, reference => {
      not (kept_keys.has(reference.target) or supplies(before, reference.target))
    })
  }
}

// Blanks each optional reference whose row is neither kept nor one of these.
fn blank_lost(edit list: List<Pending>, kept_keys: Set<Key>) {
  claim is_blanked_version(list, old list, kept_keys)

  coming = Set.of(list.flat_map(pending => pending.row.keys))
  prove every key: Key { coming.has(key) == supplies(list, key) }
  for at, edit pending in list {
    invariant list.size == (old list).size
    invariant every i in at..list.size { list[i] == (old list)[i] }
    invariant every i in 0..at {
      list[i].row.is_blanking_of((old list)[i].row, reference => {
        not (kept_keys.has(reference.target) or supplies(old list, reference.target))
      })
    }

    pending.row.blank_where(reference => {
      not (kept_keys.has(reference.target) or coming.has(reference.target))
    })
  }
}

proof fn survivors_are_complete(kept: Kept, before: [Pending], after: [Pending]) {
  require every pending in before { is_supported(pending, kept.keys, before) }
  require is_blanked_version(after, before, kept.keys)
  claim is_complete(kept.output() + rows_of(after))

  prove every key: Key {
    has_key(kept.output() + rows_of(after), key) == (kept.keys.has(key) or supplies(before, key))
  }
}
