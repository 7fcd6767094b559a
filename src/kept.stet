// The only way into the output. It remembers the keys of the rows that it has let through, and lets
// a row through only if its references point at those.
import ./rows { Key, Reference, Row }

pub type Kept {
  pub readonly keys: Set<Key> = Set(),
  ready: List<Row> = [],
  taken: ProofOnly<List<Row>> = proof_only([]),
}
  claim every row in @taken + @ready { is_satisfied(row, @keys) }
  claim every key in @keys {
    any row in @taken + @ready { row.keys.has(key) }
  }

// All the rows that have been let through, in order.
pub spec fn Kept.output(self) -> [Row] { @taken + @ready }

spec fn is_satisfied(row: Row, keys: Set<Key>) -> Bool {
  every reference in row.references { reference.is_blanked or keys.has(reference.target) }
}

pub spec fn is_ready(row: Row, keys: Set<Key>) -> Bool {
  every reference in row.references {
    reference.is_blanked or keys.has(reference.target) or row.keys.has(reference.target)
  }
}

pub fn Kept.new() -> Kept {
  claim result.output().is_empty()

  Kept {}
}

// Returns a key that the row can't be let through without. A row may be its own parent.
pub fn Kept.missing_key(self, row: Row) -> Key? {
  claim (result is none) == is_ready(row, @keys)

  missing = row.references.first_where(reference => {
    not (reference.is_blanked or @keys.has(reference.target) or row.keys.has(reference.target))
  })

  missing?.target
}

pub fn Kept.admit(edit self, take row: Row) {
  proved require is_ready(row, @keys)
  claim @output() == (old self).output() + [old row]

  @keys.extend(row.keys)
  @ready.push(row)
}

// Lets through rows that refer to each other, so that none of them could go first.
pub fn Kept.admit_together(edit self, take group: List<Row>) {
  claim @output() == (old self).output() + old group

  for row in group { @keys.extend(row.keys) }
  for row in group {
    for reference in row.references {
      if not (reference.is_blanked or @keys.has(reference.target)) {
        panic("a group of rows has all of its missing parents in it")
      }
    }
  }

  @ready.append(group)
}

// Returns the rows that have been let through since the last call.
pub fn Kept.take_ready(edit self) -> List<Row> {
  claim @output() == (old self).output() and identical(@keys, old @keys)
  claim @taken == old @taken + result and @ready.is_empty()

  @taken = proof_only(@taken + @ready)
  replace(edit @ready, [])
}

// Every reference in the output points to a row that is also there, and a required one is never
// blanked. So no row is in the output without its required parents.
pub proof fn no_reference_dangles(kept: Kept) {
  claim every row in kept.output() {
    every reference in row.references {
      (reference.is_optional and reference.is_blanked)
        or any parent in kept.output() { parent.keys.has(reference.target) }
    }
  }
}
