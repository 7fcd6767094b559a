// The only way into the output. It remembers the keys of the rows that it has let through, and lets
// a row through only if its references point at those.
import ./rows { Key, Reference, Row }

pub type Kept {
  pub readonly keys: Set<Key> = Set(),
  ready: List<Row> = [],
  taken: ProofOnly<List<Row>> = proof_only([]),
}
  claim every row in @taken + @ready { is_satisfied(row, @keys) }
  claim every key in @keys {
    any row in @taken + @ready { row.keys.has(key) }
  }

// All the rows that have been let through, in order.
pub spec fn Kept.output(self) -> [Row] { @taken + @ready }

pub spec fn is_satisfied(row: Row, keys: Set<Key>) -> Bool {
  every reference in row.references { reference.is_blanked or keys.has(reference.target) }
}

pub fn Kept.new() -> Kept {
  claim result.output().is_empty()

  Kept {}
}

pub fn Kept.admit(edit self, take row: Row) {
  proved require is_satisfied(row, @keys)
  claim @output() == (old self).output() + [old row]
  claim every key: Key {
    @keys.has(key) == ((old @keys).has(key) or (old row).keys.has(key))
  }

  @keys.extend(row.keys)
  @ready.push(row)
}

// Returns the rows that have been let through since the last call.
pub fn Kept.take_ready(edit self) -> List<Row> {
  claim @output() == (old self).output() and identical(@keys, old @keys)
  claim @taken == old @taken + result and @ready.is_empty()

  @taken = proof_only(@taken + @ready)
  replace(edit @ready, [])
}

// Every reference in the output points to a row that is also there, and a required one is never
// blanked. So no row is in the output without its required parents.
pub proof fn no_reference_dangles(kept: Kept) {
  claim every row in kept.output() {
    every reference in row.references {
      (reference.is_optional and reference.is_blanked)
        or any parent in kept.output() { parent.keys.has(reference.target) }
    }
  }
}
