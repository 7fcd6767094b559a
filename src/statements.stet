// Cuts a dump into statements as it arrives, in chunks of any size. The statements and the text
// that's left at the end add up to the whole dump.
import sql
import ./cursor { Cursor }
import ./hazards { Hazard }
import ./refusals { Refusal }
import ./sqlite_signs

pub data Statement {
  line: Int,   // The line that `text` starts on.
  lead: [u8],  // The comments and whitespace since the statement before.
  text: [u8],
  ending: [u8],                 // The semicolon, and the rest of its line if that's blank.
  offset: Size,                 // Where `text` starts in the dump.
  splitter: read sql.Splitter,  // It knows the DELIMITER that applies.
}

// Some statements in a row, and what it takes to cut them apart again without reading the others.
pub type Stretch {
  pub readonly start: Size,
  pub readonly end: Size,
  line: Int,
  splitter: sql.Splitter,
}

pub fn Stretch.new(first: Statement) -> Stretch {
  var splitter = copy first.splitter
  splitter.position = 0
  Stretch { start: first.offset, end: first.end(), line: first.line, splitter }
}

pub fn Stretch.extend_to(edit self, last: Statement) { @end = last.end() }

pub fn Statement.has_comments(self) -> Bool { not @lead.trim().is_empty() }

fn Statement.end(self) -> Size { @offset + @text.size + @ending.size }

pub type Statements {
  dialect: sql.Dialect,
  splitter: sql.Splitter,
  buffer: List<u8> = [],
  offset: Size = 0,      // Where `buffer` starts in the dump.
  start: Size = 0,       // Where the next statement's lead starts in `buffer`.
  line: Int = 1,         // The line that `start` is on.
  retry_size: Size = 0,  // How much has to be buffered before it's worth splitting again.
}

const blanks = ascii_set(" \t\r")

// An unfinished statement is split again from its start, so one that's longer than this waits
// until it has doubled. Otherwise a huge statement would take quadratic time.
const long_statement_bytes = 1 << 16

pub fn Statements.new(dialect: sql.Dialect) -> Statements {
  Statements { dialect, splitter: sql.Splitter.new(dialect, as_client: true) }
}

// For the chunks of that stretch alone.
pub fn Statements.of(stretch: Stretch, dialect: sql.Dialect) -> Statements {
  Statements { dialect, splitter: stretch.splitter, offset: stretch.start, line: stretch.line }
}

// Passes on each statement that this chunk completes.
pub fn Statements.add<E>(edit self, chunk: [u8], handle: fn(Statement) fails E) {
  @buffer.extend(chunk)
  if @buffer.size < @retry_size { return }
  @split(false, handle)

  // The splitter needs the byte before its position.
  done = min(@start, @splitter.position) - 1
  if done > 0 {
    @buffer.remove_range(0, done)
    @offset += done
    @start -= done
    @splitter.position -= done
  }

  @retry_size = if @buffer.size > long_statement_bytes { 2 * @buffer.size } else { 0 }
}

// Passes on the last statements, and returns the comments and whitespace that follow them.
pub fn Statements.finish<E>(edit self, handle: fn(Statement) fails E) -> List<u8> {
  @split(true, handle)
  copy @buffer[@start..]
}

fn Statements.split<E>(edit self, is_at_end: Bool, handle: fn(Statement) fails E) {
  loop {
    var splitter = @splitter
    part = splitter.next(@buffer) else return
    end = if part.is_for_client { splitter.position } else { line_end(@buffer, splitter.position) }
    if not is_at_end and (splitter.has_reached_end or may_go_on(@buffer[..end], @buffer.size)) {
      return
    }

    lead = @buffer[@start..part.start]
    line = @line + count_lines(lead)
    if splitter.position == part.outer_end and not part.is_for_client {
      fail Refusal { line, reason: why_unfinished(Cursor(@buffer[part.start..], @dialect)) }
    }

    handle(Statement {
      line,
      lead,
      text: @buffer[part.start..part.end],
      ending: @buffer[part.end..end],
      offset: @offset + part.start,
      splitter,
    })

    @line = line + count_lines(@buffer[part.start..end])
    @start = end
    @splitter = splitter
  }
}

// Outside SQLite, the quote in a name such as [Owner's id] starts a string.
fn why_unfinished(statement: Cursor) -> Text {
  if sqlite_signs.is_for_sqlite(statement) { return Hazard.sqlite_syntax.message() }
  "the dump ends in this statement"
}

// Returns the end of the line that `at` is on if the rest of it is blank, or else of the blanks.
fn line_end(text: [u8], at: Size) -> Size {
  end = text.skip(at, blanks)
  if text.get(end) == '\n' { end + 1 } else { end }
}

// Whether the next chunk could add to the ending of the statement that `through` ends with.
fn may_go_on(through: [u8], buffered: Size) -> Bool {
  through.size == buffered and not through.ends_with("\n")
}

fn count_lines(text: [u8]) -> Int { text.count(byte => byte == '\n') }
