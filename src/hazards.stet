// Spots statements that could leave a reference pointing at a missing row if they were copied,
// mostly because they add, change or remove rows without an INSERT. A kind of statement that isn't
// known to be harmless is taken to change every table that it names.
import ./alterations { Alteration }
import ./code { Code }
import ./cursor { Cursor }
import ./definitions
import ./names { TableName, decode_name }
import ./sqlite_signs
import ./subtables { Subtables }
import ./tables { Tables }

pub type Hazard =
  | bulk_load
  | changes_rows(TableName)
  | client_command
  | code_in_comment(TableName)
  | mysql_quoting
  | sqlite_syntax
  | stray_backslash

pub fn Hazard.message(self) -> Text {
  match self {
    :bulk_load => "rows have to be in INSERT statements, as from pg_dump --inserts"
    :changes_rows(name) => "this statement may change rows of {name.text()}, and isn't an INSERT"
    :client_command => "this command for the database's client may run SQL that can't be checked"
    :code_in_comment(name) =>
      "MySQL runs a comment in this statement, which may change rows of {name.text()}"
    :mysql_quoting => "this looks like a MySQL dump, which needs --dialect mysql"
    :sqlite_syntax => "this looks like a SQLite dump, which needs --dialect sqlite"
    :stray_backslash => "a backslash is outside quotes, so --dialect may be wrong"
  }
}

// For any statement, since it may not be what it seems to be. `lead` is the comments before it.
// This checks the opened text and `find` checks the plain one, since a server may run either.
pub fn find_hidden(lead: [u8], code: Code, tables: Tables, subtables: Subtables) -> Hazard? {
  if find_misquoting(lead, code.plain) is some(hazard) { return hazard }
  hazard = try find(try code.opened(), tables, subtables)
  if hazard is :changes_rows(name) { :code_in_comment(name) } else { hazard }
}

pub fn find_misquoting(lead: [u8], cursor: Cursor) -> Hazard? {
  // mysqldump begins with comments such as /*!40101 SET NAMES utf8 */. Read by another dialect's
  // rules, its strings would end in the wrong places.
  if cursor.dialect != :mysql and lead.contains("/*!4") { return :mysql_quoting }
  if sqlite_signs.is_for_sqlite(cursor) { return :sqlite_syntax }
  if has_stray_backslash(cursor) { :stray_backslash } else { none }
}

// A backslash outside quotes isn't SQL. Either the quotes were read by another dialect's rules, or
// it's a client's command, which may end the statement and let another begin.
fn has_stray_backslash(take cursor: Cursor) -> Bool {
  if not cursor.source.has('\\') { return false }
  while not cursor.is_at_end() {
    cursor.advance()  // A command for psql starts with one.
    if cursor.symbol() == '\\' { return true }
  }

  false
}

// Many dumps empty a table before they fill it, so to remove rows is only a hazard after that.
type Risk = harmless | removes(List<TableName>) | changes(List<TableName>) | certain(Hazard)

// For a statement that would be copied whole.
pub fn find(take cursor: Cursor, tables: Tables, subtables: Subtables) -> Hazard? {
  match risk_of(cursor) {
    :harmless => none
    :certain(hazard) => hazard
    :removes(names) =>
      :changes_rows(try subtables.with_sharers(names).first_where(name => tables.has_rows(name)))
    :changes(names) => :changes_rows(
      try subtables.with_sharers(names).first_where(name => tables.is_described(name))
    )
  }
}

// The same, for the hazards that don't depend on the links.
pub fn find_certain(cursor: Cursor) -> Hazard? {
  if risk_of(cursor) is :certain(hazard) { hazard } else { none }
}

const harmless_verbs: [Str] = [
  "alter", "cluster", "comment", "commit", "end", "flush", "grant", "lock", "optimize",
  "pragma", "refresh", "reindex", "release", "reset", "revoke", "rollback", "savepoint", "security",
  "start", "unlock", "vacuum",
]

const harmless_psql_commands: [Str] = [
  "c", "connect", "echo", "encoding", "restrict", "set", "timing", "unrestrict", "unset",
]

fn risk_of(take cursor: Cursor) -> Risk {
  is_for_psql = cursor.eat_symbol('\\')
  if cursor.eat_any(["copy", "load"]) { return :certain(:bulk_load) }
  if is_for_psql and cursor.eat_any(harmless_psql_commands) { return :harmless }
  if is_for_psql or cursor.symbol() == '.' or cursor.is_keyword("source") {
    return :certain(:client_command)
  }

  if alterations.read(cursor) is some(alteration) { return risk_of_alter(alteration, cursor) }
  if cursor.eat_keyword("create") { return risk_of_create(cursor) }
  if cursor.eat_any(["delete", "truncate"]) { return :removes(names_in(cursor)) }
  if cursor.eat_keyword("drop") {
    cursor.eat_keyword("temporary")
    return if cursor.eat_any(["table", "tables"]) { :removes(names_in(cursor)) } else { :harmless }
  }

  if cursor.eat_keyword("select") {
    while not (cursor.is_at_end() or cursor.is_keyword("into")) { cursor.advance() }
    return :changes(names_in(cursor))
  }

  if cursor.eat_any(["update", "merge", "with"]) { return :changes(names_in(cursor)) }
  if cursor.eat_any(harmless_verbs) { return :harmless }

  // MySQL's client needs no semicolon after a USE, so another statement may follow its name.
  if cursor.eat_keyword("use") {
    _ = cursor.eat_name()
    return :changes(names_in(cursor))
  }

  // MariaDB's ANALYZE, SET STATEMENT … FOR and BEGIN NOT ATOMIC can go before other statements.
  if cursor.eat_keyword("analyze") and (cursor.dialect != :mysql or cursor.is_keyword("table")) {
    return :harmless
  }

  if cursor.eat_keyword("set") and not cursor.is_keyword("statement") { return :harmless }
  if cursor.eat_keyword("begin") and not cursor.is_keyword("not") { return :harmless }
  :changes(names_in(cursor) + names_in_strings(cursor))
}

fn risk_of_alter(alteration: Alteration, statement: Cursor) -> Risk {
  if alteration.actions.has(:replaces_rows) { return :changes(names_in(statement)) }
  is_lossy = alteration.actions.any(action => action is :drops_column | :loses_values)
  if is_lossy { :removes([alteration.table]) } else { :harmless }
}

fn risk_of_create(take cursor: Cursor) -> Risk {
  replaces = cursor.is_keyword("or")
  name = definitions.read_name(edit cursor) else return :harmless
  if has_query(cursor) { return :changes([name]) }
  if replaces { :removes([name]) } else { :harmless }
}

// Whether the rest of a CREATE TABLE fills it. In parentheses, AS only defines a column.
fn has_query(take cursor: Cursor) -> Bool {
  var depth = 0
  while not cursor.is_at_end() {
    if cursor.is_keyword("select") or (depth == 0 and cursor.is_keyword("as")) { return true }
    if cursor.symbol() == '(' { depth += 1 }
    if cursor.symbol() == ')' { depth -= 1 }
    cursor.advance()
  }

  false
}

// Returns everything in the rest of the statement that could be a table's name.
fn names_in(take cursor: Cursor) -> List<TableName> {
  var names = List<TableName>(), follows_word = true
  while not cursor.is_at_end() {
    // SQLite takes a string for a name, as in DELETE FROM 'orders'.
    may_be_name = cursor.kind != :string or (cursor.dialect == :sqlite and follows_word)
    follows_word = cursor.kind == :word
    if may_be_name and cursor.eat_table_name() is some(name) {
      names.push(name)
    } else {
      cursor.advance()
    }
  }

  names
}

// A string may be code, as in a DO block or a PREPARE.
fn names_in_strings(take cursor: Cursor) -> List<TableName> {
  var names = List<TableName>()
  while not cursor.is_at_end() {
    if cursor.kind == :string or cursor.kind == :quoted_name {
      inside = cursor.token()[1..]
      names.append(names_in(Cursor(inside, cursor.dialect)))

      // The code may have strings of its own, to any depth, so each of its words counts too.
      for word in inside.split_where(byte => not is_in_word(byte)) {
        if not word.is_empty() { names.push(TableName { parts: [decode_name(word)] }) }
      }
    }

    cursor.advance()
  }

  names
}

fn is_in_word(byte: u8) -> Bool {
  byte.is_letter() or byte.is_digit() or byte == '_' or byte > 127
}
