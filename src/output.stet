// Puts kept rows back into statements. Rows that came from one statement share it again, and a
// statement with no rows left is left out.
import ./rows { Frame, Row }

pub type Output {
  bytes: List<u8> = [],
  open: Frozen<Frame>? = none,  // The statement whose tail hasn't been written yet.
  pub readonly pieces: ProofOnly<List<Piece>> = proof_only([]),  // All that has been added.
  pub readonly taken: ProofOnly<List<u8>> = proof_only([]),  // All that `take_bytes` has returned.
}
  claim @taken + @bytes == text_of(@pieces)
  claim @open == open_after(@pieces)

pub type Piece = row(Row) | copied(List<u8>)

pub spec fn rows_among(pieces: [Piece]) -> [Row] {
  last = pieces.last() else return []
  rows_among(pieces[..pieces.size - 1]) + if last is :row(row) { [row] } else { [] }
}

// The statement that the pieces end inside.
pub spec fn open_after(pieces: [Piece]) -> Frozen<Frame>? {
  if pieces.last() is some(:row(row)) { row.frame } else { none }
}

// Each run of rows from one statement has that statement's head before it, and its tail after it.
pub spec fn text_of(pieces: [Piece]) -> [u8] {
  last = pieces.last() else return []
  earlier = pieces[..pieces.size - 1]
  text_of(earlier) + text_after(open_after(earlier), last)
}

spec fn text_after(open: Frozen<Frame>?, piece: Piece) -> [u8] {
  tail: [u8] = if open is some(frame) { frame.tail } else { [] }
  match piece {
    :copied(text) => tail + text
    :row(row) if open?.number != row.frame.number => tail + row.frame.head + row.written()
    :row(row) if row.separator.is_empty() => ",".bytes + row.written()
    :row(row) => row.separator + row.written()
  }
}

pub fn Output.new() -> Output {
  claim result.pieces.is_empty() and result.taken.is_empty()

  Output {}
}

pub fn Output.add_row(edit self, row: Row) {
  claim @pieces == old @pieces + [:row(row)] and @taken == old @taken

  if @open?.number == row.frame.number {
    // A statement's first row has no separator, but may have waited for a later one.
    @bytes.extend(if row.separator.is_empty() { ",".bytes } else { row.separator })
  } else {
    if @open is some(frame) { @bytes.extend(frame.tail) }
    @bytes.extend(row.frame.head)
  }

  row.write(edit @bytes)
  @open = row.frame
  @pieces = proof_only(@pieces + [:row(row)])
}

pub fn Output.end_statement(edit self) { @add_text([]) }

// Adds comments, or a statement that's copied whole.
pub fn Output.add_text(edit self, text: [u8]) {
  claim @pieces == old @pieces + [:copied(text)] and @taken == old @taken

  if @open.take() is some(frame) { @bytes.extend(frame.tail) }
  @bytes.extend(text)
  @pieces = proof_only(@pieces + [:copied(text)])
}

// Returns what has been added since the last call.
pub fn Output.take_bytes(edit self) -> List<u8> {
  claim @pieces == old @pieces and @taken == old @taken + result and @taken == text_of(@pieces)

  @taken = proof_only(@taken + @bytes)
  replace(edit @bytes, [])
}
