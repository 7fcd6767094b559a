// A row of the dump, with the keys that it offers and the references that it makes.
import ./inserts { Span }
import ./values { Value }

// `column` numbers the columns that the description refers to.
pub data Key { column: Size, value: Value }

// A NULL refers to nothing, so it has no Reference.
pub type Reference {
  pub readonly target: Key,
  pub readonly span: Span,
  pub readonly is_optional: Bool,
  pub readonly is_to_own_table: Bool,
  pub readonly is_blanked: Bool = false,
}
  // A required reference is never blanked.
  claim if @is_blanked { @is_optional }

pub fn Reference.new(
  take target: Key,
  span: Span,
  is_optional: Bool,
  is_to_own_table: Bool,
) -> Reference {
  Reference { target, span, is_optional, is_to_own_table }
}

fn Reference.blank(edit self) {
  proved require @is_optional

  @is_blanked = true
}

pub spec fn Reference.blanked_if(self, is_lost: Bool) -> Reference {
  Reference { ..self, is_blanked: @is_blanked or (@is_optional and is_lost) }
}

// The text around a statement's rows. `number` tells one statement from another.
pub data Frame { number: Int, head: List<u8>, tail: List<u8> }

pub type Row {
  pub readonly keys: List<Key>,
  pub readonly references: List<Reference>,
  pub readonly frame: Frozen<Frame>,
  pub readonly separator: List<u8>,
  pub readonly text: List<u8>,
}
  claim go_left_to_right(@references, @text.size)

// Whether each ends before the next starts, and none goes past `size`.
pub spec fn go_left_to_right(references: [Reference], size: Int) -> Bool {
  every at, reference in references {
    reference.span.end <= size
      and every before in 0..at { references[before].span.end <= reference.span.start }
  }
}

pub fn Row.new(
  take keys: List<Key>,
  take references: List<Reference>,
  take frame: Frozen<Frame>,
  separator: [u8],
  text: [u8],
) -> Row {
  proved require go_left_to_right(references, text.size)

  Row { keys, references, frame, separator, text }
}

// Blanks each optional reference that `is_lost` picks.
pub fn Row.blank_where(edit self, is_lost: fn(Reference) -> Bool) {
  claim self == (old self).blanked_where(is_lost)

  for edit reference in @references {
    if reference.is_optional and is_lost(reference) { reference.blank() }
  }
}

pub spec fn Row.blanked_where(self, is_lost: fn(Reference) -> Bool) -> Row {
  Row { ..self, references: @references.map(reference => reference.blanked_if(is_lost(reference))) }
}

// Adds the row's text to `out`, with NULL in place of each blanked reference.
pub fn Row.write(self, edit out: List<u8>) {
  claim if @references.all(reference => not reference.is_blanked) { out == old out + @text }
  claim out == old out + @written()

  var done = 0
  for index, reference in @references {
    invariant every end in done..=@text.size {
      out + @text[done..end] == old out + with_nulls(@text, @references[..index], end)
    }

    if not reference.is_blanked { continue }

    // The references are in order, so no text is skipped or written twice.
    prove done <= reference.span.start
    out.extend(@text[done..reference.span.start])
    out.extend("NULL")
    done = reference.span.end
  }

  out.extend(@text[done..])
}

pub spec fn Row.written(self) -> [u8] { with_nulls(@text, @references, @text.size) }

// The text as far as `end`, in which only the blanked references have changed.
spec fn with_nulls(text: [u8], references: [Reference], end: Int) -> [u8] {
  if not 0 <= end <= text.size { return [] }
  last = references.last() else return text[..end]
  earlier = references[..references.size - 1]
  if not last.is_blanked { return with_nulls(text, earlier, end) }
  if last.span.end > end { return [] }
  with_nulls(text, earlier, last.span.start) + "NULL".bytes + text[last.span.end..end]
}
