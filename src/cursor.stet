// Steps through the tokens of some SQL, skipping whitespace and comments. It works on bytes, since
// a dump needn't be UTF-8.
import sql
import ./hidden { code_comment_size }
import ./names { TableName, decode_name }

pub type Cursor {
  pub readonly source: [u8],
  pub readonly dialect: sql.Dialect,
  // The kind and place of the current token. At the end, it has no kind and is empty.
  pub readonly kind: sql.TokenKind? = none,
  pub readonly start: Size = 0,
  end: Size = 0,
  pub readonly previous_end: Size = 0,
}
  claim @previous_end <= @start <= @end <= @source.size
  claim every method { @follows(old self) }

// Whether it's where `earlier` is, or is past that one's token.
pub spec fn Cursor.follows(self, earlier: Cursor) -> Bool {
  @source == earlier.source
    and ((@start == earlier.start and @end == earlier.end and @previous_end == earlier.previous_end)
      or earlier.end <= @previous_end)
}

pub fn Cursor.new(source: [u8], dialect: sql.Dialect) -> Cursor {
  var cursor = Cursor { source, dialect }
  cursor.advance()
  cursor
}

pub fn Cursor.is_at_end(self) -> Bool { @kind is none }
pub fn Cursor.token(self) -> [u8] { @source[@start..@end] }

pub fn Cursor.advance(edit self) {
  @previous_end = @end
  while @end < @source.size {
    @start = @end
    (kind, size) = sql.first_token(@source[@start..], @dialect)
    @end = if size is some(closed) { @start + closed } else { @source.size }
    if kind == :hint and code_comment_size(@source[@start..]) is some(whole) {
      @end = @start + whole
    }

    if kind is :space | :line_comment | :block_comment | :hint { continue }
    @kind = kind
    return
  }

  @kind = none
  @start = @end
}

// Returns the current token if it's a symbol, such as a comma.
pub fn Cursor.symbol(self) -> u8? {
  if @kind == :symbol { @source[@start] } else { none }
}

pub fn Cursor.eat_symbol(edit self, symbol: u8) -> ignorable Bool {
  if @symbol() != symbol { return false }
  @advance()
  true
}

pub fn Cursor.is_keyword(self, keyword: Str) -> Bool {
  @kind == :word and @token().equals_no_case_ascii(keyword)
}

pub fn Cursor.eat_keyword(edit self, keyword: Str) -> ignorable Bool {
  if not @is_keyword(keyword) { return false }
  @advance()
  true
}

// Eats one of the keywords, if the current token is one.
pub fn Cursor.eat_any(edit self, keywords: [Str]) -> ignorable Bool {
  keywords.any(keyword => @eat_keyword(keyword))
}

// Reads a name without its quotes. It's put in lower case where the database would ignore the case
// of a table's name.
pub fn Cursor.eat_name(edit self) -> Text? {
  token = @token()
  name = match try @kind {
    :word => copy token

    // SQLite, and MySQL with ANSI_QUOTES, take a string for a name.
    :quoted_name | :string => try unquote_name(token)
    else => return none
  }

  ignores_case = @dialect == :sqlite or (@dialect == :postgres and @kind == :word)
  @advance()
  decode_name(if ignores_case { name.lower_ascii() } else { name })
}

fn unquote_name(token: [u8]) -> List<u8>? {
  [open, .., close] = token else return none
  if open is not '"' | '`' | '\'' | '[' { return none }
  if close != if open == '[' { ']' } else { open } { return none }
  token[1..token.size - 1].replace([close, close], [close])
}

pub fn Cursor.eat_table_name(edit self) -> TableName? {
  var parts: List<Text> = [try @eat_name()]
  while @eat_symbol('.') { parts.push(try @eat_name()) }
  TableName { parts }
}

// The same, but returns none for Postgres's U&"…", which would otherwise pass for a table called u.
pub fn Cursor.eat_plain_table_name(edit self) -> TableName? {
  name = @eat_table_name()
  if @symbol() == '&' { none } else { name }
}

// Reads a list such as (id, "Name").
pub fn Cursor.eat_column_list(edit self) -> List<Text>? {
  if not @eat_symbol('(') { return none }
  var columns = List<Text>()
  loop {
    columns.push(try @eat_name())
    if @eat_symbol(')') { return columns }
    if not @eat_symbol(',') { return none }
  }
}

// Moves to the comma or the parenthesis that ends an item of a list, or else to the end.
pub fn Cursor.skip_item(edit self) {
  var depth = 0
  while not @is_at_end() {
    match @symbol() {
      some(',' | ')') if depth == 0 => return
      some('(' | '[') => depth += 1
      some(')' | ']') if depth > 0 => depth -= 1
      else => {}
    }

    @advance()
  }
}

// Returns where `skip_item` would stop.
pub fn Cursor.item_end(self) -> Size {
  var ahead = copy self
  ahead.skip_item()
  ahead.start
}
