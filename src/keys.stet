// The keys that references can point to. Those are the keys of the rows that have been kept so far,
// and those that an earlier reading of the dump has promised will be.
import ./rows { Key, Reference }

pub type Keys {
  known: Set<Key>,      // Both kinds, so that no key is held twice. The promised ones come first.
  is_owed: List<Bool>,  // For each of those, whether its row is still to come.
  pub readonly kept: ProofOnly<SpecSet<Key>>,
  pub readonly promised: ProofOnly<Set<Key>>,
}
  claim @is_owed.size <= @known.size
  claim every key: Key {
    @promised.has(key) == (@known.position(key) is some(at) and at < @is_owed.size)
  }

  claim every key: Key {
    @kept.has(key) == (@known.position(key) is some(at) and @is_owed.get(at) != true)
  }

// A promise doesn't count in a row's own table, where the row has to wait and follow its parent.
pub spec fn is_promised(reference: Reference, promised: Set<Key>) -> Bool {
  not reference.is_to_own_table and promised.has(reference.target)
}

pub spec fn Keys.cover(self, reference: Reference) -> Bool {
  @kept.has(reference.target) or is_promised(reference, @promised)
}

pub fn Keys.new(take promised: Set<Key>) -> Keys {
  claim result.kept.is_empty() and identical(result.promised, old promised)

  Keys {
    is_owed: List.filled(promised.size, true),
    kept: proof_only(SpecSet<Key>()),
    promised: proof_only(promised),
    known: promised,
  }
}

pub fn Keys.has_parent(self, reference: Reference) -> Bool {
  claim result == @cover(reference)

  at = @known.position(reference.target) else return false
  not (reference.is_to_own_table and @is_owed.get(at) == true)
}

// Notes the keys of a row that's kept.
pub fn Keys.keep(edit self, keys: [Key]) {
  claim every key: Key { @kept.has(key) == ((old @kept).has(key) or keys.has(key)) }
  claim identical(@promised, old @promised)

  for key in keys { @keep_one(key) }
}

fn Keys.keep_one(edit self, key: Key) {
  claim every other: Key { @kept.has(other) == ((old @kept).has(other) or other == key) }
  claim identical(@promised, old @promised)

  if not @known.add(key) and @known.position(key) is some(at) and at < @is_owed.size {
    @is_owed[at] = false
  }

  @kept = proof_only(@kept.with_key(key))
}

pub fn Keys.are_promises_kept(self) -> Bool {
  claim result == every key: Key { not @promised.has(key) or @kept.has(key) }

  not @is_owed.has(true)
}

pub fn Keys.into_set(take self) -> Set<Key> { take @known }
