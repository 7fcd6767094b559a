// Decides each row from the keys that have been kept or promised. A parent that's missing from
// another table was dropped, but one in the row's own table may still be to come, so the row waits.
import ./gate { Gate, Pending, rows_of }
import ./kept { Kept, has_key, order_is_no_matter, will_be_complete }
import ./keys { Keys }
import ./orphans { is_supported, stands_alone, supplies, without_orphans }
import ./rows { Key, Reference, Row }

pub type Sieve { pub readonly gate: Gate, arrivals: Int = 0 }

// `promised` has the keys that will be kept of any table whose rows come after its children's.
pub fn Sieve.new(take promised: Set<Key> = Set()) -> Sieve { Sieve { gate: Gate(promised) } }

pub fn Sieve.has_waiting_rows(self) -> Bool {
  claim result or @gate.waiting_rows().is_empty()

  @gate.has_waiting_rows()
}

spec fn has_parents(row: Row, keys: Keys) -> Bool {
  every reference in row.references { keys.cover(reference) }
}

spec fn on_arrival(row: Row, keys: Keys) -> [Row] {
  can_stay = every reference in row.references {
    reference.is_optional or reference.is_to_own_table or keys.cover(reference)
  }

  if not can_stay { return [] }
  [row.blanked_where(reference => not reference.is_to_own_table and not keys.cover(reference))]
}

fn was_dropped(reference: Reference, kept_keys: Keys) -> Bool {
  not (reference.is_to_own_table or kept_keys.has_parent(reference))
}

pub fn Sieve.offer(edit self, take row: Row) {
  // It's dropped if it requires a row that's missing from another table. Otherwise it's kept or
  // waits, and only its references to such rows are blanked. No other row is lost or changed.
  claim is_permutation(@gate.rows(), (old @gate).rows() + on_arrival(old row, old @gate.kept.keys))

  // A row whose parents are all kept or promised is the next in the output, and nothing in it is
  // blanked.
  claim if has_parents(old row, old @gate.kept.keys) {
    ((old @gate.kept).output() + [old row]).is_prefix_of(@gate.kept.output())
  }

  for reference in row.references {
    if not reference.is_optional and was_dropped(reference, @gate.kept.keys) { return }
  }

  row.blank_where(reference => was_dropped(reference, @gate.kept.keys))
  prove on_arrival(old row, @gate.kept.keys) == [row]
  @arrivals += 1
  @gate.place(Pending { arrival: @arrivals, row })
}

spec fn has_required_parents(row: Row, keys: Keys) -> Bool {
  every reference in row.references { reference.is_optional or keys.cover(reference) }
}

spec fn settled(row: Row, keys: Keys) -> Row {
  row.blanked_where(reference => not keys.cover(reference))
}

// What's left of these rows in an output that has these keys.
spec fn left_of(rows: [Row], keys: Keys) -> [Row] {
  rows.filter(row => has_required_parents(row, keys)).map(row => settled(row, keys))
}

// Decides the rows that are still waiting, now that no more of their parents can come.
pub fn Sieve.end_table(edit self) {
  claim not @has_waiting_rows()

  // Each is kept once if its required parents are in the output, and otherwise dropped. A reference
  // is blanked only if its row isn't in the output.
  claim is_permutation(
    @gate.kept.output(),
    (old @gate.kept).output() + left_of((old @gate).waiting_rows(), @gate.kept.keys),
  )

  // Rows that need only each other and kept rows, as in a cycle, are among those that are kept.
  claim every group: List<Row> {
    if is_self_sufficient(group, (old @gate).waiting_rows(), old @gate.kept.keys) {
      every row in group { has_required_parents(row, @gate.kept.keys) }
    }
  }

  undecided = @gate.take_waiting()
  spec waiting = undecided
  var survivors = without_orphans(undecided, @gate.kept.keys)
  spec unblanked = survivors
  blank_lost(edit survivors, @gate.kept.keys)
  proof survivors_are_complete(@gate.kept, unblanked, survivors)
  spec blanked = survivors
  spec all = @gate.kept.output() + rows_of(survivors)
  @gate.place_all(survivors)
  proof order_is_no_matter(@gate.rows(), all, @gate.kept.keys.promised)

  // What's left is in a cycle, or depends on one. In the dump's order, it loads as the dump did.
  @gate.admit_waiting()
  proof order_is_no_matter(@gate.kept.output(), all, @gate.kept.keys.promised)
  prove adds_keys(@gate.kept.keys, old @gate.kept.keys, unblanked)
  proof survivors_are_left(waiting, unblanked, blanked, old @gate.kept.keys, @gate.kept.keys)
  proof left_in_any_order(rows_of(waiting), (old @gate).waiting_rows(), @gate.kept.keys)
  prove every group: List<Row> {
    if is_self_sufficient(group, rows_of(waiting), old @gate.kept.keys) {
      every row in group { has_required_parents(row, @gate.kept.keys) }
    }
  } by {
    group_survives(group, waiting, unblanked, old @gate.kept.keys, @gate.kept.keys)
  }

  proof order_is_no_matter(rows_of(waiting), (old @gate).waiting_rows(), @gate.kept.keys.promised)
}

spec fn is_self_sufficient(group: [Row], among: [Row], keys: Keys) -> Bool {
  every row in group {
    among.has(row) and every reference in row.references {
      reference.is_optional or keys.cover(reference) or has_key(group, reference.target)
    }
  }
}

pub fn Sieve.into_keys(take self) -> Set<Key> { (take @gate).into_keys() }

// Returns the rows that can be written now.
pub fn Sieve.take_ready(edit self) -> List<Row> { @gate.take_ready() }

spec fn without_lost(row: Row, kept_keys: Keys, coming: [Pending]) -> Row {
  row.blanked_where(reference => {
    not (kept_keys.cover(reference) or supplies(coming, reference.target))
  })
}

spec fn is_blanked_version(after: [Pending], before: [Pending], kept_keys: Keys) -> Bool {
  after.size == before.size and every at in 0..after.size {
    after[at].row == without_lost(before[at].row, kept_keys, before)
  }
}

// Blanks each optional reference whose row is neither kept nor one of these.
fn blank_lost(edit list: List<Pending>, kept_keys: Keys) {
  claim is_blanked_version(list, old list, kept_keys)

  coming = Set.of(list.flat_map(pending => pending.row.keys))
  prove every key: Key { coming.has(key) == supplies(list, key) }
  for at, edit pending in list {
    invariant every i in 0..at {
      list[i].row == without_lost((old list)[i].row, kept_keys, old list)
    }

    pending.row.blank_where(reference => {
      not (kept_keys.has_parent(reference) or coming.has(reference.target))
    })
  }
}

proof fn survivors_are_complete(kept: Kept, before: [Pending], after: [Pending]) {
  require every pending in before { is_supported(pending, kept.keys, before) }
  require is_blanked_version(after, before, kept.keys)
  claim every key: Key {
    has_key(kept.output() + rows_of(after), key)
      == (kept.keys.kept.has(key) or supplies(before, key))
  }

  claim will_be_complete(kept.output() + rows_of(after), kept.keys.promised)
}

spec fn adds_keys(keys: Keys, old_keys: Keys, survivors: [Pending]) -> Bool {
  identical(keys.promised, old_keys.promised) and every key: Key {
    keys.kept.has(key) == (old_keys.kept.has(key) or supplies(survivors, key))
  }
}

proof fn survivors_are_left(
  waiting: [Pending],
  survivors: [Pending],
  blanked: [Pending],
  old_keys: Keys,
  keys: Keys,
) {
  require survivors == waiting.filter(pending => is_supported(pending, old_keys, survivors))
  require is_blanked_version(blanked, survivors, old_keys), adds_keys(keys, old_keys, survivors)
  claim rows_of(blanked) == left_of(rows_of(waiting), keys)

  // The keys at the end are just the old ones and the survivors', so the two tests agree.
  prove every pending in waiting {
    is_supported(pending, old_keys, survivors) == has_required_parents(pending.row, keys)
  }

  prove rows_of(survivors) == rows_of(waiting).filter(row => has_required_parents(row, keys))
}

proof fn left_in_any_order(a: [Row], b: [Row], keys: Keys) {
  require is_permutation(a, b)
  claim is_permutation(left_of(a, keys), left_of(b, keys))
}

proof fn group_survives(
  group: [Row],
  waiting: [Pending],
  survivors: [Pending],
  old_keys: Keys,
  keys: Keys,
) {
  require adds_keys(keys, old_keys, survivors)
  require every others: List<Pending> {
    if stands_alone(others, waiting, old_keys) {
      every pending in others { survivors.has(pending) }
    }
  }

  claim if is_self_sufficient(group, rows_of(waiting), old_keys) {
    every row in group { has_required_parents(row, keys) }
  }

  if not is_self_sufficient(group, rows_of(waiting), old_keys) { return }
  members = waiting.filter(pending => group.has(pending.row))
  prove every key: Key {
    if has_key(group, key) { supplies(members, key) }
  }

  prove stands_alone(members, waiting, old_keys)
}
