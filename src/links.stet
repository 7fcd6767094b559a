// The description of which columns refer to which tables. It has these kinds of line:
//
//     orders.customer_id -> customers.id
//     orders.coupon_id -> coupons.id optional
//     orders (id, customer_id, coupon_id)
//     reviews.customer_id unchecked
//     customers.email nocase
//     audit_log empty
//
// Its names are kept in lower case.
import ./cursor { Cursor }
import ./names { TableName }

pub data Column { table: TableName, name: Text }
pub data Link { from: Column, to: Column, is_optional: Bool }

pub type Description {
  pub readonly links: List<Link> = [],
  pub readonly links_from_dump: List<Link> = [],  // These are in `links` too.
  pub readonly column_orders: Map<TableName, List<Text>> = Map(),
  pub readonly unchecked: Set<Column> = Set(),        // Their foreign keys need no links.
  pub readonly nocase: Map<Column, Int> = Map(),      // Each has the number of its line.
  pub readonly emptied: Map<TableName, Int> = Map(),  // So has each of these.
}
  // No column refers to two tables.
  claim every at, link in @links {
    every before in 0..at { not @links[before].from.is_same_as(link.from) }
  }

pub table Mistake | message: Str {
  syntax          | "expected `table.column -> table.column`, or `table (column, ...)`, or a column and `unchecked` or `nocase`, or a table and `empty`"
  linked_twice    | "this column already refers to a table"
  listed_twice    | "this table's columns are already listed"
  optional_key    | "a column that others refer to can't be an optional reference"
  unused_nocase   | "no link ends at this nocase column"
}

pub data BadLine { line: Int, mistake: Mistake }
pub data EmptiedStart { line: Int, table: TableName }

pub fn Column.text(self) -> Text { "{@table.text()}.{@name}" }

// Returns a line that `parse` reads as this link, unless it has a name that isn't UTF-8.
pub fn Link.line(self) -> Text {
  "{@from.quoted()} -> {@to.quoted()}{if @is_optional { " optional" } else { "" }}"
}

const word_bytes = ascii_set_where(byte => byte is 'a'..='z' | '0'..='9' | '_')

fn Column.quoted(self) -> Text { (@table.parts + [@name]).map(quoted).join(".") }

fn quoted(kept: Str) -> Text {
  name = names.original_text(kept) else return "e'{kept.replace("'", "''")}'"
  is_word = name.get(0) is some('a'..='z' | '_') and name.skip(0, word_bytes) == name.size
  if is_word { name } else { "\"{name.replace("\"", "\"\"")}\"" }
}

pub fn Column.is_same_as(self, other: Column) -> Bool {
  @table == other.table and @name.equals_no_case_ascii(other.name)
}

// Reads a name such as customers.id.
pub fn parse_column(text: Str) -> Column? {
  lower = text.lower_ascii()
  var cursor = Cursor(lower, :postgres)
  column = try as_column(try cursor.eat_table_name())
  if cursor.is_at_end() { column } else { none }
}

pub fn parse(text: Str) -> Description {
  description = parse_lines(text)
  description.check_nocase()
  description
}

// The same, but doesn't check the nocase lines, since links from the dump may yet serve them.
pub fn parse_lines(text: Str) -> Description {
  var description = Description {}
  lower = text.trim_prefix("\u{feff}").lower_ascii()
  for index, line in lower.lines() {
    description.add_line(Cursor(line, :postgres), index + 1) catch mistake {
      fail BadLine { line: index + 1, mistake }
    }
  }

  description
}

// Adds links that don't contradict the lines.
pub fn Description.add_from_dump(edit self, more: [Link]) {
  claim @links == old @links + more and @links_from_dump == old @links_from_dump + more

  for link in more {
    @add_link(link) catch _ { panic("the caller has ruled that out") }
  }

  @links_from_dump.extend(more)
}

// A link from the dump may spell a table in another way than a nocase line does. This gives the
// line that spelling too. `may_mean` says whether the line's column is the one that a link ends at.
pub fn Description.respell_nocase(edit self, may_mean: fn(Column, Column) -> Bool) {
  for column, line in replace(edit @nocase, Map()) {
    served = @links_from_dump.filter(link => may_mean(column, link.to))
    if served.is_empty() or @has_link_to(column) { @nocase.put(column, line) }
    for link in served { @nocase.put(link.to, line) }
  }
}

// Fails if there's a nocase column that no link ends at.
pub fn Description.check_nocase(self) {
  for column, line in @nocase {
    if not @has_link_to(column) { fail BadLine { line, mistake: :unused_nocase } }
  }
}

fn Description.has_link_to(self, column: Column) -> Bool { @links.any(link => link.to == column) }

// Fails if an `empty` line may mean the starting table.
pub fn Description.check_start(self, start: TableName) {
  for table, line in @emptied {
    if table.may_be(start) { fail EmptiedStart { line, table } }
  }
}

// Returns the links that can drop or blank something, which those from an emptied table can't.
pub fn Description.links_in_use(self) -> List<Link> {
  @links.filter(link => not @emptied.has(link.from.table))
}

// Returns the tables that may lose rows or values.
pub fn Description.slimmed_tables(self, start: TableName) -> List<TableName> {
  [start] + @links.map(link => link.from.table) + @emptied.keys()
}

// Returns those, and the tables that links end at.
pub fn Description.described_tables(self, start: TableName) -> List<TableName> {
  [start] + @links.flat_map(link => [link.from.table, link.to.table]) + @emptied.keys()
}

fn Description.add_line(edit self, take cursor: Cursor, line: Int) {
  if is_line_end(cursor) { return }
  name = cursor.eat_table_name() else fail Mistake.syntax
  if cursor.symbol() == '(' {
    columns = cursor.eat_column_list() else fail Mistake.syntax
    if @column_orders.has(name) { fail Mistake.listed_twice }
    @column_orders[name] = columns
  } else if cursor.eat_keyword("unchecked") {
    @unchecked.put(as_column(name) else fail Mistake.syntax)
  } else if cursor.eat_keyword("nocase") {
    @nocase.put(as_column(name) else fail Mistake.syntax, line)
  } else if cursor.eat_keyword("empty") {
    @emptied.put(name, line)
  } else {
    @add_link(read_link(name, edit cursor) else fail Mistake.syntax)
  }

  if not is_line_end(cursor) { fail Mistake.syntax }
}

fn Description.add_link(edit self, take link: Link) {
  if @links.any(other => other.from.is_same_as(link.from)) { fail Mistake.linked_twice }
  @links.push(link)
  if @links.any(other => could_blank_key(link, other) or could_blank_key(other, link)) {
    fail Mistake.optional_key
  }
}

// Blanking a column would take its key away from the rows that refer to it.
fn could_blank_key(link: Link, other: Link) -> Bool { link.is_optional and link.from == other.to }

fn read_link(from: TableName, edit cursor: Cursor) -> Link? {
  if not (cursor.eat_symbol('-') and cursor.eat_symbol('>')) { return none }
  to = try cursor.eat_table_name()
  is_optional = cursor.eat_keyword("optional")
  if not is_optional { cursor.eat_keyword("required") }
  Link { from: try as_column(from), to: try as_column(to), is_optional }
}

fn as_column(name: TableName) -> Column? {
  last = name.parts.size - 1
  if last == 0 { return none }
  Column { table: TableName { parts: name.parts[..last] }, name: name.parts[last] }
}

fn is_line_end(cursor: Cursor) -> Bool { cursor.is_at_end() or cursor.symbol() == '#' }
