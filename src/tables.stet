// Matches the dump's tables and columns with the description's, and checks that parents come first.
import ./column_order { ColumnChange, ColumnOrder }
import ./links { Column, Description, Link }
import ./names { TableName }

pub type TableId = index of Tables.tables

// A table that's the starting one, is in a link or is marked empty.
pub type Table {
  pub readonly name: TableName,  // As the description has it.
  links: List<Link>,             // Those that start here.
  keys: List<Column>,            // Its columns that links end at.
  is_emptied: Bool,
  name_in_dump: TableName? = none,
  // The order of the columns in the description, and in the dump's CREATE TABLEs.
  described_columns: List<Text>?,
  defined_order: ColumnOrder = :unsaid,
  has_rows: Bool = false,
  is_left_behind: Bool = false,  // Whether it had rows before a change of database or schema.
}

// Tables can come in any order if the keys that will be kept have been promised.
pub type TableOrder = parents_first | any_order

pub type Tables {
  tables: List<Table>,
  start: Column,
  order: TableOrder,
  key_columns: Set<Column>,  // A Key's `column` is a position in this.
  nocase: List<Column>,
  found: Map<TableName, TableId?> = Map(),  // So that each INSERT doesn't search all the tables.
  links: ProofOnly<List<Link>>,
  emptied: ProofOnly<List<TableName>>,
}
  claim every table in @tables { table.is_emptied == @emptied.has(table.name) }
  claim every table in @tables { are_links_of(table.name, table.links, table.keys, @links) }
  claim every method {
    @links == old @links
      and @start == old @start
      and identical(@key_columns, old @key_columns)
      and @nocase == old @nocase
      and @emptied == old @emptied
  }

spec fn are_links_of(name: TableName, links: [Link], keys: [Column], all: [Link]) -> Bool {
  are_distinct(links)
    and (every link: Link {
      links.has(link) == (all.has(link) and link.from.table == name)
    })
    and every key: Column {
      keys.has(key) == (key.table == name and any link in all { link.to == key })
    }
}

spec fn are_distinct(links: [Link]) -> Bool {
  every at, link in links {
    every before in 0..at {
      not links[before].from.name.equals_no_case_ascii(link.from.name)
    }
  }
}

// Where the values that matter are in a row.
pub type Layout {
  pub readonly width: Size,
  pub readonly sample_at: Size?,
  pub readonly keys: List<KeyAt>,
  pub readonly references: List<ReferenceAt>,
}
  // The references go from left to right, and no two are in one place.
  claim every at, reference in @references {
    every before in 0..at { @references[before].position < reference.position }
  }

pub data KeyAt { position: Size, column: Size, ignores_case: Bool = false }

pub data ReferenceAt {
  position: Size,
  target: Size,
  is_optional: Bool,
  is_to_own_table: Bool,
  ignores_case: Bool = false,
}

pub type Mismatch =
  | two_tables(described: TableName, first: TableName, second: TableName)
  | two_names(first: TableName, second: TableName)
  | no_schema(described: TableName, in_dump: TableName)
  | two_places(TableName)
  | parent_after_child(parent: TableName, child: TableName)
  | split_table(TableName)
  | unknown_columns(TableName)
  | missing_column(Column)
  | repeated_column(Column)

pub fn Mismatch.message(self) -> Text {
  match self {
    :two_tables(described, first, second) =>
      "{described.text()} could be {first.text()} or {second.text()}"
    :two_names(first, second) => "{first.text()} and {second.text()} both name this table"
    :no_schema(described, name) =>
      "{name.text()} may or may not be {described.text()}, since the dump leaves out its schema"
    :two_places(name) =>
      "{name.text()} also had rows before a change of database or schema, so it may be two tables"
    :split_table(name) => "{name.text()} refers to itself, so its rows have to be together"
    :parent_after_child(parent, child) =>
      "rows of {parent.text()} follow rows of {child.text()}, but parents have to come first "
        + "(try --as-dumped)"
    :unknown_columns(name) =>
      "the order of the columns of {name.text()} isn't known, so list them in the links file"
    :missing_column(column) => "this INSERT has no value for {column.text()}"
    :repeated_column(column) => "this INSERT has two values for {column.text()}"
  }
}

pub fn Tables.new(
  description: Description,
  start: Column,
  order: TableOrder = :parents_first,
) -> Tables {
  claim result.links == description.links and result.start == start
  claim result.nocase == description.nocase.keys() and result.emptied == description.emptied.keys()

  links = description.links
  names = Set.of(description.described_tables(start.table))
  key_columns = Set.of(links.map(link => link.to))
  tables = names.map(name => Table {
    name,
    links: links_from(name, description),
    keys: keys_of(name, links),
    is_emptied: description.emptied.has(name),
    described_columns: description.column_orders.get(name),
  })

  Tables {
    tables,
    start,
    order,
    key_columns,
    nocase: description.nocase.keys(),
    links: proof_only(links),
    emptied: proof_only(description.emptied.keys()),
  }
}

fn links_from(name: TableName, description: Description) -> List<Link> {
  claim are_distinct(result)
  claim every link: Link {
    result.has(link) == (description.links.has(link) and link.from.table == name)
  }

  var links = List<Link>()
  for at, link in description.links {
    invariant every other: Link {
      links.has(other) == (description.links[..at].has(other) and other.from.table == name)
    }

    if link.from.table == name { links.push(link) }
  }

  links
}

fn keys_of(name: TableName, links: [Link]) -> List<Column> {
  claim every key: Column {
    result.has(key) == (key.table == name and any link in links { link.to == key })
  }

  var keys = List<Column>()
  for link in links {
    if link.to.table == name { keys.push_unique(link.to) }
  }

  keys
}

// Finds the table that the dump calls `name`. Returns none if it isn't described.
pub fn Tables.find(edit self, name: TableName) -> TableId? {
  if @found.get(name) is some(known) { return known }
  id = @search(name)
  @found[name] = id
  id
}

fn Tables.search(edit self, name: TableName) -> TableId? {
  var found: TableId? = none
  for id: TableId, table in @tables {
    if not table.name.may_be(name) { continue }
    if found is some(first) { fail Mismatch.two_names(@tables[first].name, table.name) }
    found = id
  }

  edit table = @tables[try found]
  if not table.name.covers(name) { fail Mismatch.no_schema(table.name, name) }

  // The keys of a.orders mustn't stand in for those of b.orders.
  match table.name_in_dump {
    none => table.name_in_dump = name
    some(first) => if first != name { fail Mismatch.two_tables(table.name, first, name) }
  }

  found
}

// Returns the tables that have had neither a CREATE TABLE nor an INSERT.
pub fn Tables.missing(self) -> List<TableName> {
  @tables.filter(table => table.name_in_dump is none).map(table => table.name)
}

// Returns what the dump calls each table, by the description's name. A missing one keeps that name.
pub fn Tables.names_in_dump(self) -> Map<TableName, TableName> {
  Map.of(@tables, table => (table.name, table.name_in_dump else table.name))
}

pub fn Tables.name(self, id: TableId) -> TableName { @tables[id].name }

pub fn Tables.is_emptied(self, id: TableId) -> Bool { @tables[id].is_emptied }

pub fn Tables.is_described(self, name: TableName) -> Bool {
  @tables.any(table => table.name.may_be(name))
}

pub fn Tables.has_rows(self, name: TableName) -> Bool {
  @tables.any(table => table.has_rows and table.name.may_be(name))
}

pub fn Tables.change_columns(edit self, change: ColumnChange) {
  id = @find(change.table) else return
  @tables[id].defined_order = @tables[id].defined_order.after(change)
}

// For a reading that starts in the middle of the dump, where this is what's known of the columns.
pub fn Tables.resume(edit self, name: TableName, order: ColumnOrder) {
  id = @find(name) else return
  @tables[id].defined_order = order
}

// Notes a change of database or schema. The keys from before it mustn't stand in for later ones.
pub fn Tables.leave_behind(edit self) {
  for edit table in @tables { table.is_left_behind = table.has_rows }
}

// Notes that a run of this table's rows begins. Rows that refer to it mustn't have been decided
// yet, since the new rows could have been their parents, unless they had its keys as a promise
// or were left out anyway.
pub fn Tables.begin_rows(edit self, id: TableId) {
  parent = @tables[id].name
  if @tables[id].is_left_behind { fail Mismatch.two_places(parent) }
  for child in @tables {
    if child.has_rows
        and not child.is_emptied
        and child.links.any(link => link.to.table == parent) {
      if child.name == parent { fail Mismatch.split_table(parent) }
      if @order == :parents_first { fail Mismatch.parent_after_child(parent, child.name) }
    }
  }

  @tables[id].has_rows = true
}

// `listed` is the INSERT's own list of columns.
pub fn Tables.layout(self, id: TableId, listed: List<Text>?) -> Layout {
  // A row can't be read without a layout, so none of an emptied table's gets to be decided.
  proved require not @is_emptied(id)
  claim if succeeds {
    defined = @tables[id].defined_order.columns()
    (listed else defined else @tables[id].described_columns) is some(columns)
      and @is_layout_of(result, @tables[id].name, columns)
      and result.width == columns.size
      and match result.sample_at {
        some(position) => @tables[id].name == @start.table and is_at(@start, position, columns)
        none => @tables[id].name != @start.table
      }
  }

  table = @tables[id]
  columns = listed
    else table.defined_order.columns()
    else table.described_columns
    else fail Mismatch.unknown_columns(table.name)
  Layout {
    width: columns.size,
    sample_at: if @start.table == table.name { position_of(@start, columns) } else { none },
    keys: @place_keys(table.keys, columns),
    references: @place_references(table.links, columns),
  }
}

// Whether it has a reference for each link from the table, a key for each link to it, and no
// others.
spec fn Tables.is_layout_of(self, layout: Layout, name: TableName, columns: [Text]) -> Bool {
  has_all = every link in @links {
    (link.from.table != name or any found in layout.references { @is_link(found, link, columns) })
      and (link.to.table != name or any found in layout.keys { @is_key(found, link.to, columns) })
  }

  has_all
    and (every found in layout.references {
      any link in @links { link.from.table == name and @is_link(found, link, columns) }
    })
    and every found in layout.keys {
      any link in @links { link.to.table == name and @is_key(found, link.to, columns) }
    }
}

spec fn Tables.is_key(self, found: KeyAt, key: Column, columns: [Text]) -> Bool {
  is_at(key, found.position, columns)
    and @key_columns.keys().get(found.column) == key
    and found.ignores_case == @nocase.has(key)
}

spec fn Tables.is_link(self, found: ReferenceAt, link: Link, columns: [Text]) -> Bool {
  is_at(link.from, found.position, columns)
    and @key_columns.keys().get(found.target) == link.to
    and found.is_optional == link.is_optional
    and found.is_to_own_table == (link.to.table == link.from.table)
    and found.ignores_case == @nocase.has(link.to)
}

spec fn is_at(column: Column, position: Int, columns: [Text]) -> Bool {
  columns.get(position) is some(name) and name.equals_no_case_ascii(column.name)
}

fn Tables.place_keys(self, keys: [Column], columns: [Text]) -> List<KeyAt> {
  claim if succeeds {
    result.size == keys.size and every at, key in keys { @is_key(result[at], key, columns) }
  }

  keys.map(key => KeyAt {
    position: position_of(key, columns),
    column: @key_number(key),
    ignores_case: @nocase.has(key),
  })
}

fn Tables.place_references(self, links: [Link], columns: [Text]) -> List<ReferenceAt> {
  proved require are_distinct(links)
  claim if succeeds {
    every link in links {
      any found in result { @is_link(found, link, columns) }
    }
  }

  claim if succeeds {
    every found in result {
      any link in links { @is_link(found, link, columns) }
    }
  }

  claim if succeeds {
    every at, found in result {
      every before in 0..at { result[before].position < found.position }
    }
  }

  var references = links.map(link => ReferenceAt {
    position: position_of(link.from, columns),
    target: @key_number(link.to),
    is_optional: link.is_optional,
    is_to_own_table: link.to.table == link.from.table,
    ignores_case: @nocase.has(link.to),
  })

  prove every at, link in links { @is_link(references[at], link, columns) }
  prove every at, found in references {
    every before in 0..at { references[before].position != found.position }
  }

  references.sort_by(reference => reference.position)
  references
}

fn Tables.key_number(self, column: Column) -> Size {
  @key_columns.position(column) else panic("every link ends at a key column")
}

// A column that's left out isn't taken for NULL, since its default could be a reference.
fn position_of(column: Column, columns: [Text]) -> Size {
  claim if succeeds { is_at(column, result, columns) }

  position = columns.find_where(name => name.equals_no_case_ascii(column.name))
    else fail Mismatch.missing_column(column)

  if columns[position + 1..].any(name => name.equals_no_case_ascii(column.name)) {
    fail Mismatch.repeated_column(column)
  }

  position
}
