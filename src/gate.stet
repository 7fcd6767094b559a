// Lets each row through as soon as its parents have been kept, and holds it until then.
import ./kept { Kept, is_ready, will_be_complete }
import ./rows { Key, Row }

pub data Pending { arrival: Int, row: Row }

pub type Gate {
  pub readonly kept: Kept,
  waiting: Map<Key, List<Pending>> = Map(),  // Each row is under the first key that it lacks.
}
  claim every method { identical(@kept.keys.promised, old @kept.keys.promised) }

pub spec fn rows_of(list: [Pending]) -> [Row] { list.map(pending => pending.row) }

spec fn rows_in(groups: [List<Pending>]) -> [Row] { groups.flat_map(group => rows_of(group)) }

pub spec fn Gate.waiting_rows(self) -> [Row] { rows_in(@waiting.values()) }

// Every row that has been placed and not taken back.
pub spec fn Gate.rows(self) -> [Row] { @kept.output() + @waiting_rows() }

pub fn Gate.new(take promised: Set<Key>) -> Gate {
  claim result.rows().is_empty() and identical(result.kept.keys.promised, old promised)

  Gate { kept: Kept(promised) }
}

pub fn Gate.has_waiting_rows(self) -> Bool { not @waiting.is_empty() }

// Keeps the row and then those that were waiting for it, or else has it wait.
pub fn Gate.place(edit self, take first: Pending) {
  // No row is lost, repeated or changed.
  claim is_permutation(@rows(), (old self).rows() + [(old first).row])
  claim (old @kept).output().is_prefix_of(@kept.output())
  claim if is_ready((old first).row, old @kept.keys) {
    ((old @kept).output() + [(old first).row]).is_prefix_of(@kept.output())
  }

  var woken = Deque<Pending>()
  @keep_or_wait(first, edit woken)
  while woken.pop_front() is some(pending) {
    invariant every row: Row {
      @copies(row, woken.items()) == (old self).copies(row, [old first])
    }

    @keep_or_wait(pending, edit woken)
  }

  proof counts_agree(@waiting.values())
  proof counts_agree((old @waiting).values())
}

spec fn copies_in(list: [Pending], row: Row) -> Int { list.count(pending => pending.row == row) }

spec fn Gate.copies(self, row: Row, others: [Pending]) -> Int {
  @kept.output().count_of(row)
    + @waiting.values().sum(group => copies_in(group, row))
    + copies_in(others, row)
}

proof fn counts_agree(groups: [List<Pending>]) {
  claim every row: Row {
    rows_in(groups).count_of(row) == groups.sum(group => copies_in(group, row))
  }
}

fn Gate.keep_or_wait(edit self, take pending: Pending, edit woken: Deque<Pending>) {
  claim every row: Row {
    @copies(row, woken.items()) == (old self).copies(row, (old woken).items() + [old pending])
  }

  claim @kept.output()
    == (old @kept).output()
      + if is_ready((old pending).row, old @kept.keys) { [(old pending).row] } else { [] }

  if @kept.missing_key(pending.row) is some(key) {
    @waiting.get_or_insert(key, []).push(pending)
    return
  }

  for key in pending.row.keys {
    invariant every row: Row {
      @copies(row, woken.items()) == (old self).copies(row, (old woken).items())
    }

    children = @waiting.swap_remove(key) else continue
    wake(edit woken, children)
  }

  @kept.admit(take pending.row)
}

fn wake(edit woken: Deque<Pending>, take children: List<Pending>) {
  claim woken.items() == (old woken).items() + old children

  for child in take children { woken.push_back(child) }
}

// Returns the waiting rows in the dump's order.
pub fn Gate.take_waiting(edit self) -> List<Pending> {
  claim is_permutation(rows_of(result), (old self).waiting_rows())
  claim not @has_waiting_rows() and identical(@kept, old @kept)

  var all = List<Pending>()
  spec groups = @waiting.values()
  for at, (_, group) in take replace(edit @waiting, Map()).into_list() {
    invariant rows_of(all) == rows_in(groups[..at])

    all.append(group)
  }

  all.sort_by_int(pending => pending.arrival)
  all
}

// Places them in turn.
pub fn Gate.place_all(edit self, take list: List<Pending>) {
  claim is_permutation(@rows(), (old self).rows() + rows_of(old list))
  claim (old @kept).output().is_prefix_of(@kept.output())

  for at, pending in take list {
    invariant is_permutation(@rows(), (old self).rows() + rows_of((old list)[..at]))
    invariant (old @kept).output().is_prefix_of(@kept.output())

    @place(pending)
  }
}

// Lets the rows that are waiting through together, in the dump's order.
pub fn Gate.admit_waiting(edit self) {
  proved require will_be_complete(@rows(), @kept.keys.promised)
  claim not @has_waiting_rows()
  claim is_permutation(@rows(), (old self).rows())

  group = @take_waiting()
  @kept.admit_together(group.map(pending => pending.row))
}

// Returns the rows that can be written now.
pub fn Gate.take_ready(edit self) -> List<Row> { @kept.take_ready() }

pub fn Gate.into_keys(take self) -> Set<Key> { (take @kept).into_keys() }
