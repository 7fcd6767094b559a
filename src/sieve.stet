// Decides each row from the keys that have been kept. A parent that's missing from an earlier table
// was dropped, but one in the row's own table may still be to come, so the row waits for it.
import ./kept { Kept, is_ready }
import ./rows { Key, Row }

pub type Sieve {
  pub readonly kept: Kept = Kept(),
  waiting: Map<Key, List<Pending>> = Map(),  // Each row is under the first key that it lacks.
  arrivals: Int = 0,
}

data Pending { arrival: Int, row: Row }

pub fn Sieve.new() -> Sieve { Sieve {} }
pub fn Sieve.has_waiting_rows(self) -> Bool { not @waiting.is_empty() }

spec fn has_parents(row: Row, keys: Set<Key>) -> Bool {
  every reference in row.references { keys.has(reference.target) }
}

pub fn Sieve.offer(edit self, take row: Row) {
  // A row whose parents were all kept is the next in the output, and nothing in it is blanked.
  claim if has_parents(old row, old @kept.keys) {
    ((old @kept).output() + [old row]).is_prefix_of(@kept.output())
  }

  for edit reference in row.references {
    invariant if has_parents(old row, @kept.keys) { row == old row }

    if reference.is_to_own_table or @kept.keys.has(reference.target) { continue }
    if not reference.is_optional { return }
    reference.blank()
  }

  @arrivals += 1
  @place(Pending { arrival: @arrivals, row })
}

// Decides the rows that are still waiting, now that no more of their parents can come.
pub fn Sieve.end_table(edit self) {
  claim not @has_waiting_rows()

  var survivors = without_orphans(@take_waiting(), @kept.keys)
  coming = Set.of(survivors.flat_map(pending => pending.row.keys))
  for edit pending in survivors {
    for edit reference in pending.row.references {
      is_lost = not (@kept.keys.has(reference.target) or coming.has(reference.target))
      if is_lost and reference.is_optional { reference.blank() }
    }
  }

  for pending in take survivors { @place(pending) }

  // What's left is in a cycle, or depends on one. In the dump's order, it loads as the dump did.
  cycles = @take_waiting()
  @kept.admit_together(cycles.map(pending => pending.row))
}

// Returns the rows that can be written now.
pub fn Sieve.take_ready(edit self) -> List<Row> { @kept.take_ready() }

// Keeps the row and then those that were waiting for it, or else has it wait.
fn Sieve.place(edit self, take first: Pending) {
  claim if is_ready((old first).row, old @kept.keys) {
    ((old @kept).output() + [(old first).row]).is_prefix_of(@kept.output())
  }

  var woken = Deque<Pending>()
  @keep_or_wait(first, edit woken)
  while woken.pop_front() is some(pending) { @keep_or_wait(pending, edit woken) }
}

fn Sieve.keep_or_wait(edit self, take pending: Pending, edit woken: Deque<Pending>) {
  if @kept.missing_key(pending.row) is some(key) {
    @waiting.get_or_insert(key, []).push(pending)
    return
  }

  for key in pending.row.keys {
    children = @waiting.swap_remove(key) else continue
    for child in take children { woken.push_back(child) }
  }

  @kept.admit(take pending.row)
}

// Returns the waiting rows in the dump's order.
fn Sieve.take_waiting(edit self) -> List<Pending> {
  var all = List<Pending>()
  for (_, group) in take replace(edit @waiting, Map()).into_list() { all.append(group) }
  all.sort_by_int(pending => pending.arrival)
  all
}

// Drops each row with a required parent that's neither kept nor among the rows that remain.
fn without_orphans(take rows: List<Pending>, kept_keys: Set<Key>) -> List<Pending> {
  var holders = Map<Key, Int>()  // How many of the remaining rows have each key.
  var dependents = Map<Key, List<Size>>()
  for index, pending in rows {
    for key in pending.row.keys { holders.increment(key) }
    for reference in pending.row.references {
      if reference.is_optional or kept_keys.has(reference.target) { continue }
      dependents.get_or_insert(reference.target, []).push(index)
    }
  }

  var is_dropped = List.filled(rows.size, false)
  var lost = dependents.keys().filter(key => not holders.has(key))
  while lost.pop() is some(lost_key) {
    for index in dependents.swap_remove(lost_key) else [] {
      if replace(edit is_dropped[index], true) { continue }
      for key in rows[index].row.keys {
        holders[key] -= 1
        if holders[key] == 0 { lost.push(key) }
      }
    }
  }

  var remaining = List<Pending>()
  for index, pending in take rows {
    if not is_dropped[index] { remaining.push(pending) }
  }

  remaining
}
