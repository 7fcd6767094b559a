// Reads a row's keys and references from the values that its table's layout points to.
import sql
import ./inserts { RowText }
import ./rows { Frame, Key, Reference, Row, go_left_to_right }
import ./tables { KeyAt, Layout, ReferenceAt }
import ./values { Value }

pub fn read_row(text: RowText, layout: Layout, frame: Frozen<Frame>, dialect: sql.Dialect) -> Row {
  claim if succeeds {
    result.text == text.text and result.separator == text.separator and result.frame == frame
  }

  // It has a key or a reference for each one in the layout that isn't NULL, and no others.
  claim if succeeds { are_keys_of(result.keys, text, layout.keys, dialect) }
  claim if succeeds {
    are_references_of(result.references, text, layout.references, dialect)
  }

  keys = read_keys(text, layout, dialect)
  Row(keys, read_references(text, layout, dialect), frame, text.separator, text.text)
}

// Returns none for NULL.
pub fn value_at(text: RowText, position: Size, dialect: sql.Dialect) -> Value? {
  claim if succeeds { holds(text, position, result, dialect) }

  span = text.values[position]
  values.read(text.text[span.start..span.end], dialect)
}

spec fn holds(text: RowText, position: Size, value: Value?, dialect: sql.Dialect) -> Bool {
  text.values.get(position) is some(span)
    and text.text.slice(span.start, span.end) is some(literal)
    and values.read(literal, dialect) returns found
    and found == value
}

spec fn is_compared_by(
  key: Key,
  text: RowText,
  position: Size,
  ignores_case: Bool,
  dialect: sql.Dialect,
) -> Bool {
  text.values.get(position) is some(span)
    and text.text.slice(span.start, span.end) is some(literal)
    and values.read(literal, dialect) returns some(found)
    and values.compared(found, ignores_case) == key.value
}

spec fn is_key_at(key: Key, text: RowText, place: KeyAt, dialect: sql.Dialect) -> Bool {
  key.column == place.column
    and is_compared_by(key, text, place.position, place.ignores_case, dialect)
}

spec fn is_reference_at(
  reference: Reference,
  text: RowText,
  place: ReferenceAt,
  dialect: sql.Dialect,
) -> Bool {
  reference.target.column == place.target
    and is_compared_by(reference.target, text, place.position, place.ignores_case, dialect)
    and text.values.get(place.position) == reference.span
    and reference.is_optional == place.is_optional
    and reference.is_to_own_table == place.is_to_own_table
    and not reference.is_blanked
}

spec fn are_keys_of(keys: [Key], text: RowText, places: [KeyAt], dialect: sql.Dialect) -> Bool {
  (every key in keys {
    any place in places { is_key_at(key, text, place, dialect) }
  })
    and every place in places {
      holds(text, place.position, none, dialect)
        or any key in keys { is_key_at(key, text, place, dialect) }
    }
}

spec fn are_references_of(
  references: [Reference],
  text: RowText,
  places: [ReferenceAt],
  dialect: sql.Dialect,
) -> Bool {
  (every reference in references {
    any place in places { is_reference_at(reference, text, place, dialect) }
  })
    and every place in places {
      holds(text, place.position, none, dialect)
        or any reference in references { is_reference_at(reference, text, place, dialect) }
    }
}

fn read_keys(text: RowText, layout: Layout, dialect: sql.Dialect) -> List<Key> {
  claim if succeeds { are_keys_of(result, text, layout.keys, dialect) }

  var keys = List<Key>()
  for place in layout.keys {
    value = value_at(text, place.position, dialect) else continue
    keys.push(Key { column: place.column, value: values.compared(value, place.ignores_case) })
  }

  keys
}

fn read_references(text: RowText, layout: Layout, dialect: sql.Dialect) -> List<Reference> {
  claim if succeeds { are_references_of(result, text, layout.references, dialect) }
  claim if succeeds { go_left_to_right(result, text.text.size) }

  var references = List<Reference>()
  for place in layout.references {
    value = value_at(text, place.position, dialect) else continue
    target = Key { column: place.target, value: values.compared(value, place.ignores_case) }
    span = text.values[place.position]
    references.push(Reference(target, span, place.is_optional, place.is_to_own_table))
  }

  references
}
