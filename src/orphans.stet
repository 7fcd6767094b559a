// Finds which of the rows that wait at a table's end have lost a required parent.
import ./gate { Pending }
import ./keys { Keys }
import ./rows { Key, Reference }

spec fn needs(pending: Pending, key: Key, kept_keys: Keys) -> Bool {
  any reference in pending.row.references { lacks(reference, key, kept_keys) }
}

spec fn lacks(reference: Reference, key: Key, kept_keys: Keys) -> Bool {
  not reference.is_optional and reference.target == key and not kept_keys.cover(reference)
}

pub spec fn supplies(group: [Pending], key: Key) -> Bool {
  any pending in group { pending.row.keys.has(key) }
}

// Whether each of its required parents is kept or is in the group.
pub spec fn is_supported(pending: Pending, kept_keys: Keys, group: [Pending]) -> Bool {
  every reference in pending.row.references {
    reference.is_optional or kept_keys.cover(reference) or supplies(group, reference.target)
  }
}

// Whether the group is some of the rows, and could be kept without the others.
pub spec fn stands_alone(group: [Pending], rows: [Pending], kept_keys: Keys) -> Bool {
  every pending in group {
    rows.has(pending) and is_supported(pending, kept_keys, group)
  }
}

// Drops each row with a required parent that's neither kept nor among the rows that remain.
pub fn without_orphans(take rows: List<Pending>, kept_keys: Keys) -> List<Pending> {
  claim result == (old rows).filter(pending => is_supported(pending, kept_keys, result))

  // It drops as few as it can, so a cycle isn't dropped just for lack of itself.
  claim every group: List<Pending> {
    if stands_alone(group, old rows, kept_keys) {
      every pending in group { result.has(pending) }
    }
  }

  is_dropped = find_orphans(rows, kept_keys)
  spec all = rows
  var remaining = List<Pending>()
  for index, pending in take rows {
    invariant remaining
      == all[..index].filter(each => has_parents(each, all, is_dropped, kept_keys))

    if not is_dropped[index] { remaining.push(pending) }
  }

  prove every key: Key { supplies(remaining, key) == is_held(all, is_dropped, key) }
  prove every pending in all {
    is_supported(pending, kept_keys, remaining) == has_parents(pending, all, is_dropped, kept_keys)
  }

  remaining
}

spec fn is_held(rows: [Pending], is_dropped: [Bool], key: Key) -> Bool {
  any index in 0..rows.size {
    is_dropped.get(index) != true and rows[index].row.keys.has(key)
  }
}

spec fn has_parents(
  pending: Pending,
  rows: [Pending],
  is_dropped: [Bool],
  kept_keys: Keys,
) -> Bool {
  every reference in pending.row.references {
    reference.is_optional
      or kept_keys.cover(reference)
      or is_held(rows, is_dropped, reference.target)
  }
}

// How many times the rows that haven't been dropped have the key.
spec fn holdings(rows: [Pending], is_dropped: [Bool], key: Key) -> Int {
  claim result >= 0
  claim (result > 0) == is_held(rows, is_dropped, key)

  last = rows.last() else return 0
  holdings(rows[..rows.size - 1], is_dropped, key)
    + if is_dropped.get(rows.size - 1) != true { last.row.keys.count_of(key) } else { 0 }
}

proof fn none_dropped(rows: [Pending], is_dropped: [Bool], key: Key) {
  require not is_dropped.has(true)
  claim holdings(rows, is_dropped, key) == holdings(rows, [], key)
}

proof fn dropping(rows: [Pending], is_dropped: [Bool], index: Int, key: Key) {
  require 0 <= index < is_dropped.size, not is_dropped[index]
  claim holdings(rows, is_dropped.with_item_at(index, true), key)
    == holdings(rows, is_dropped, key)
      - if index < rows.size { rows[index].row.keys.count_of(key) } else { 0 }
}

spec fn spares_groups(rows: [Pending], is_dropped: [Bool], kept_keys: Keys) -> Bool {
  every group: List<Pending> {
    if stands_alone(group, rows, kept_keys) {
      every index in 0..rows.size {
        if is_dropped.get(index) == true { not group.has(rows[index]) }
      }
    }
  }
}

// Returns whether each row is dropped. A key is lost once no row that remains has it.
fn find_orphans(rows: [Pending], kept_keys: Keys) -> List<Bool> {
  claim result.size == rows.size
  claim every index in 0..rows.size {
    result[index] != has_parents(rows[index], rows, result, kept_keys)
  }

  claim spares_groups(rows, result, kept_keys)

  var is_dropped = List.filled(rows.size, false)
  var holders = count_holders(rows)
  prove every key: Key { holdings(rows, is_dropped, key) == holdings(rows, [], key) } by {
    none_dropped(rows, is_dropped, key)
  }

  var dependents = list_dependents(rows, kept_keys)
  var lost = dependents.keys().filter(key => (holders.get(key) else 0) == 0)
  while lost.pop() is some(lost_key) {
    invariant is_dropped.size == rows.size and counts(holders, rows, is_dropped)
    invariant every key in lost { not is_held(rows, is_dropped, key) }
    invariant every index in 0..rows.size {
      if is_dropped[index] { not has_parents(rows[index], rows, is_dropped, kept_keys) }
    }

    invariant spares_groups(rows, is_dropped, kept_keys)
    invariant every key: Key {
      every index in dependents.get(key) else [] {
        index < rows.size and needs(rows[index], key, kept_keys)
      }
    }

    invariant every key: Key {
      every index in 0..rows.size {
        if needs(rows[index], key, kept_keys) and not is_dropped[index] {
          (dependents.get(key) else []).has(index)
            and (is_held(rows, is_dropped, key) or lost.has(key))
        }
      }
    }

    orphans = dependents.swap_remove(lost_key) else []
    spec before = is_dropped
    drop_rows(orphans, rows, edit is_dropped, edit holders, edit lost)
    proof groups_lack_orphans(rows, before, is_dropped, kept_keys, lost_key)
  }

  is_dropped
}

proof fn groups_lack_orphans(
  rows: [Pending],
  before: [Bool],
  after: [Bool],
  kept_keys: Keys,
  lost_key: Key,
) {
  require before.size == rows.size, after.size == rows.size
  require spares_groups(rows, before, kept_keys), not is_held(rows, before, lost_key)
  require every index in 0..rows.size {
    if after[index] { before[index] or needs(rows[index], lost_key, kept_keys) }
  }

  claim spares_groups(rows, after, kept_keys)
}

spec fn counts(holders: Map<Key, Int>, rows: [Pending], is_dropped: [Bool]) -> Bool {
  every key: Key { (holders.get(key) else 0) == holdings(rows, is_dropped, key) }
}

// Adds to `lost` the keys that only those rows had.
fn drop_rows(
  indexes: [Size],
  rows: [Pending],
  edit is_dropped: List<Bool>,
  edit holders: Map<Key, Int>,
  edit lost: List<Key>,
) {
  proved require is_dropped.size == rows.size and counts(holders, rows, is_dropped)
  claim is_dropped.size == rows.size and counts(holders, rows, is_dropped)
  claim every index in 0..rows.size {
    is_dropped[index] == ((old is_dropped)[index] or indexes.has(index))
  }

  claim every key: Key {
    lost.has(key)
      == ((old lost).has(key)
        or (is_held(rows, old is_dropped, key) and not is_held(rows, is_dropped, key)))
  }

  for index in indexes {
    if is_dropped[index] { continue }
    spec before = is_dropped
    is_dropped[index] = true
    prove every key: Key {
      holdings(rows, is_dropped, key)
        == holdings(rows, before, key) - rows[index].row.keys.count_of(key)
    } by {
      dropping(rows, before, index, key)
    }

    release(rows[index].row.keys, edit holders, edit lost)
  }
}

fn release(keys: [Key], edit holders: Map<Key, Int>, edit lost: List<Key>) {
  claim every key: Key {
    (holders.get(key) else 0) == ((old holders).get(key) else 0) - keys.count_of(key)
  }

  claim every key: Key {
    lost.has(key)
      == ((old lost).has(key) or 0 < ((old holders).get(key) else 0) <= keys.count_of(key))
  }

  for at, key in keys {
    invariant every k: Key {
      (holders.get(k) else 0) == ((old holders).get(k) else 0) - keys[..at].count_of(k)
    }

    invariant every k: Key {
      lost.has(k)
        == ((old lost).has(k) or 0 < ((old holders).get(k) else 0) <= keys[..at].count_of(k))
    }

    holders[key] -= 1
    if holders[key] == 0 { lost.push(key) }
  }
}

fn count_holders(rows: [Pending]) -> Map<Key, Int> {
  claim counts(result, rows, [])

  var holders = Map<Key, Int>()
  for index, pending in rows {
    invariant counts(holders, rows[..index], [])

    for at, key in pending.row.keys {
      invariant every other: Key {
        (holders.get(other) else 0)
          == holdings(rows[..index], [], other) + pending.row.keys[..at].count_of(other)
      }

      holders.get_or_insert(key, 0) += 1
    }
  }

  holders
}

// Returns the rows that require each key that isn't kept.
fn list_dependents(rows: [Pending], kept_keys: Keys) -> Map<Key, List<Size>> {
  claim every key: Key {
    every index: Size {
      (result.get(key) else []).has(index)
        == (index < rows.size and needs(rows[index], key, kept_keys))
    }
  }

  var dependents = Map<Key, List<Size>>()
  for index, pending in rows {
    for at, reference in pending.row.references {
      invariant every key: Key {
        every i: Size {
          (dependents.get(key) else []).has(i)
            == ((i < index and needs(rows[i], key, kept_keys))
              or (i == index
                and any r in pending.row.references[..at] { lacks(r, key, kept_keys) }))
        }
      }

      if reference.is_optional or kept_keys.has_parent(reference) { continue }
      dependents.get_or_insert(reference.target, []).push(index)
    }
  }

  dependents
}
