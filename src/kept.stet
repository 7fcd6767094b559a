// The only way into the output. It remembers the keys of the rows that it has let through, and lets
// a row through only if its references point at those, or at keys that were promised.
import ./keys { Keys, is_promised }
import ./rows { Key, Reference, Row }

pub type Kept {
  pub readonly keys: Keys,
  ready: List<Row> = [],
  pub readonly taken: ProofOnly<List<Row>> = proof_only([]),  // All that `take_ready` has returned.
}
  claim every row in @taken + @ready { is_satisfied(row, @keys) }
  claim every key: Key { @keys.kept.has(key) == has_key(@taken + @ready, key) }
  claim every method { identical(@keys.promised, old @keys.promised) }

// All the rows that have been let through, in order.
pub spec fn Kept.output(self) -> [Row] { @taken + @ready }

spec fn is_satisfied(row: Row, keys: Keys) -> Bool {
  every reference in row.references { reference.is_blanked or keys.cover(reference) }
}

pub spec fn is_ready(row: Row, keys: Keys) -> Bool {
  every reference in row.references {
    reference.is_blanked or keys.cover(reference) or row.keys.has(reference.target)
  }
}

pub spec fn has_key(rows: [Row], key: Key) -> Bool {
  any row in rows { row.keys.has(key) }
}

// Whether every reference that isn't blanked points to one of these rows.
pub spec fn is_complete(rows: [Row]) -> Bool {
  every row in rows {
    every reference in row.references { reference.is_blanked or has_key(rows, reference.target) }
  }
}

// The same, if the promised rows come too.
pub spec fn will_be_complete(rows: [Row], promised: Set<Key>) -> Bool {
  every row in rows {
    every reference in row.references {
      reference.is_blanked or has_key(rows, reference.target) or is_promised(reference, promised)
    }
  }
}

pub proof fn order_is_no_matter(a: [Row], b: [Row], promised: Set<Key>) {
  require is_permutation(a, b)
  claim every row: Row { a.has(row) == b.has(row) }
  claim every key: Key { has_key(a, key) == has_key(b, key) }
  claim will_be_complete(a, promised) == will_be_complete(b, promised)
}

pub fn Kept.new(take promised: Set<Key>) -> Kept {
  claim result.output().is_empty() and identical(result.keys.promised, old promised)

  Kept { keys: Keys(promised) }
}

// Returns a key that the row can't be let through without. A row may be its own parent.
pub fn Kept.missing_key(self, row: Row) -> Key? {
  claim (result is none) == is_ready(row, @keys)

  missing = row.references.first_where(reference => {
    not (reference.is_blanked or @keys.has_parent(reference) or row.keys.has(reference.target))
  })

  missing?.target
}

pub fn Kept.admit(edit self, take row: Row) {
  proved require is_ready(row, @keys)
  claim @output() == (old self).output() + [old row]

  @keys.keep(row.keys)
  @ready.push(row)
}

// Lets through rows that refer to each other, so that none of them could go first.
pub fn Kept.admit_together(edit self, take group: List<Row>) {
  proved require will_be_complete(@output() + group, @keys.promised)
  claim @output() == (old self).output() + old group

  for at, row in group {
    invariant every key: Key {
      @keys.kept.has(key) == ((old @keys).kept.has(key) or has_key(group[..at], key))
    }

    @keys.keep(row.keys)
  }

  @ready.append(group)
}

// Returns the rows that have been let through since the last call.
pub fn Kept.take_ready(edit self) -> List<Row> {
  claim @output() == (old self).output() and identical(@keys, old @keys)
  claim @taken == old @taken + result and @ready.is_empty()

  @taken = proof_only(@taken + @ready)
  replace(edit @ready, [])
}

pub fn Kept.into_keys(take self) -> Set<Key> { (take @keys).into_set() }

// Once no promised row is still to come, every reference in the output points to a row that is also
// there, and a required one is never blanked. So no row is there without its required parents.
pub proof fn no_reference_dangles(kept: Kept) {
  require kept.keys.are_promises_kept()
  claim every row in kept.output() {
    every reference in row.references {
      (reference.is_optional and reference.is_blanked)
        or any parent in kept.output() { parent.keys.has(reference.target) }
    }
  }
}
