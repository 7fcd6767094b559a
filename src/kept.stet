// The only way into the output. It remembers the keys of the rows that it has let through, and lets
// a row through only if its references point at those.
import ./rows { Key, Reference, Row }

pub type Kept {
  pub readonly keys: Set<Key> = Set(),
  ready: List<Row> = [],
  pub readonly taken: ProofOnly<List<Row>> = proof_only([]),  // All that `take_ready` has returned.
}
  claim every row in @taken + @ready { is_satisfied(row, @keys) }
  claim every key: Key { @keys.has(key) == has_key(@taken + @ready, key) }

// All the rows that have been let through, in order.
pub spec fn Kept.output(self) -> [Row] { @taken + @ready }

spec fn is_satisfied(row: Row, keys: Set<Key>) -> Bool {
  every reference in row.references { reference.is_blanked or keys.has(reference.target) }
}

pub spec fn is_ready(row: Row, keys: Set<Key>) -> Bool {
  every reference in row.references {
    reference.is_blanked or keys.has(reference.target) or row.keys.has(reference.target)
  }
}

pub spec fn has_key(rows: [Row], key: Key) -> Bool {
  any row in rows { row.keys.has(key) }
}

// Whether every reference that isn't blanked points to one of these rows.
pub spec fn is_complete(rows: [Row]) -> Bool {
  every row in rows {
    every reference in row.references { reference.is_blanked or has_key(rows, reference.target) }
  }
}

pub proof fn order_is_no_matter(a: [Row], b: [Row]) {
  require is_permutation(a, b)
  claim every row: Row { a.has(row) == b.has(row) }
  claim every key: Key { has_key(a, key) == has_key(b, key) }
  claim is_complete(a) == is_complete(b)
}

pub fn Kept.new() -> Kept {
  claim result.output().is_empty()

  Kept {}
}

// Returns a key that the row can't be let through without. A row may be its own parent.
pub fn Kept.missing_key(self, row: Row) -> Key? {
  claim (result is none) == is_ready(row, @keys)

  missing = row.references.first_where(reference => {
    not (reference.is_blanked or @keys.has(reference.target) or row.keys.has(reference.target))
  })

  missing?.target
}

pub fn Kept.admit(edit self, take row: Row) {
  proved require is_ready(row, @keys)
  claim @output() == (old self).output() + [old row]

  @keys.extend(row.keys)
  @ready.push(row)
}

// Lets through rows that refer to each other, so that none of them could go first.
pub fn Kept.admit_together(edit self, take group: List<Row>) {
  proved require is_complete(@output() + group)
  claim @output() == (old self).output() + old group

  for row in group { @keys.extend(row.keys) }
  @ready.append(group)
}

// Returns the rows that have been let through since the last call.
pub fn Kept.take_ready(edit self) -> List<Row> {
  claim @output() == (old self).output() and identical(@keys, old @keys)
  claim @taken == old @taken + result and @ready.is_empty()

  @taken = proof_only(@taken + @ready)
  replace(edit @ready, [])
}

// Every reference in the output points to a row that is also there, and a required one is never
// blanked. So no row is in the output without its required parents.
pub proof fn no_reference_dangles(kept: Kept) {
  claim every row in kept.output() {
    every reference in row.references {
      (reference.is_optional and reference.is_blanked)
        or any parent in kept.output() { parent.keys.has(reference.target) }
    }
  }
}
