// Finds the rows and the values of an INSERT statement. It notes where they are and leaves their
// text alone, so that they can be copied exactly.
import ./cursor { Cursor }
import ./names { TableName }

// Where a value is in its row's text.
pub data Span { start: Size, end: Size } where start <= end

// Whether each span ends before the next starts, and none goes past `size`.
pub spec fn are_in_order(spans: [Span], size: Int) -> Bool {
  every at, span in spans {
    span.end <= size and every before in 0..at { spans[before].end <= span.start }
  }
}

pub type RowText {
  // What's between this row and the one before, which is empty for the first.
  pub readonly separator: [u8],
  pub readonly text: [u8],  // From its opening parenthesis to its closing one.
  pub readonly values: List<Span>,
}
  claim are_in_order(@values, @text.size)

pub data Insert { columns: List<Text>?, head: [u8], rows: List<RowText>, tail: [u8] }

pub table Malformed | message: Str {
  no_table          | "expected a table's name"
  bad_columns       | "expected a list of columns"
  no_values         | "expected VALUES"
  bad_row           | "expected a row of values in parentheses"
  bad_tail          | "only ON CONFLICT DO NOTHING may follow the rows"
}

const modifiers: [Str] = [
  "low_priority", "delayed", "high_priority", "or", "ignore", "replace", "abort", "fail",
  "rollback",
]

// Reads a statement as far as the table that it inserts into. Returns none if it isn't an INSERT.
pub fn read_target(edit cursor: Cursor) -> TableName? {
  if not cursor.eat_any(["insert", "replace"]) { return none }
  while not cursor.eat_keyword("into") and cursor.eat_any(modifiers) {}
  cursor.eat_plain_table_name() else fail Malformed.no_table
}

// Reads the rest of the statement, after `read_target`.
pub fn read_rows(take cursor: Cursor) -> Insert {
  // The head, each row's separator and text, and the tail add up to the whole statement.
  claim if succeeds {
    result.head + joined(result.rows) + result.tail == (old cursor).source
  }

  columns = read_head(edit cursor)
  source = cursor.source
  head = source[..cursor.start]
  var rows = List<RowText>(), done = cursor.start
  loop {
    invariant cursor.source == source
      and done <= cursor.start
      and head + joined(rows) == source[..done]

    start = cursor.start
    values = read_values(edit cursor)
    text = source[start..cursor.previous_end]
    rows.push(RowText { separator: source[done..start], text, values })
    done = cursor.previous_end
    if not cursor.eat_symbol(',') { break }
  }

  check_tail(cursor)
  Insert { columns, head, rows, tail: source[done..] }
}

spec fn joined(rows: [RowText]) -> [u8] { rows.flat_map(row => row.separator + row.text) }

// Refuses what `read_rows` does, but holds only one row's places at a time.
pub fn skip_rows(take cursor: Cursor) {
  _ = read_head(edit cursor)
  loop {
    _ = read_values(edit cursor)
    if not cursor.eat_symbol(',') { return check_tail(cursor) }
  }
}

// Reads as far as the first row, and returns the statement's own list of columns.
fn read_head(edit cursor: Cursor) -> List<Text>? {
  claim cursor.follows(old cursor)

  var columns: List<Text>? = none
  if cursor.symbol() == '(' {
    columns = cursor.eat_column_list() else fail Malformed.bad_columns
  }

  if cursor.eat_keyword("overriding") {
    if not (cursor.eat_keyword("system") and cursor.eat_keyword("value")) {
      fail Malformed.no_values
    }
  }

  if not cursor.eat_any(["values", "value"]) { fail Malformed.no_values }
  columns
}

fn read_values(edit cursor: Cursor) -> List<Span> {
  claim cursor.follows(old cursor)
  claim if succeeds { are_in_order(result, cursor.previous_end - old cursor.start) }

  row_start = cursor.start
  if not cursor.eat_symbol('(') { fail Malformed.bad_row }
  var values = List<Span>()
  loop {
    start = cursor.start
    cursor.skip_item()
    if cursor.start == start { fail Malformed.bad_row }
    values.push(Span { start: start - row_start, end: cursor.previous_end - row_start })
    if cursor.eat_symbol(')') { return values }
    if not cursor.eat_symbol(',') { fail Malformed.bad_row }
  }
}

fn check_tail(take cursor: Cursor) {
  if not (cursor.is_at_end() or is_do_nothing(edit cursor)) { fail Malformed.bad_tail }
}

// Any other tail, such as DO UPDATE, could store values that aren't in the rows.
fn is_do_nothing(edit cursor: Cursor) -> Bool {
  if not (cursor.eat_keyword("on") and cursor.eat_keyword("conflict")) { return false }
  while not cursor.is_at_end() and not cursor.eat_keyword("do") { cursor.advance() }
  cursor.eat_keyword("nothing") and cursor.is_at_end()
}
