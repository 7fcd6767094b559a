// Chooses how links from the dump spell each table. The links and --start can have only one name
// for a table, though the dump and the user may each have several, with and without its schema.
import ./links { Description }
import ./name_map { Entry, NameMap }
import ./names { TableName }

pub type Spellings { in_dump: NameMap<DumpUse>, own: NameMap<OwnUse> }

type DumpUse =
  | present   // The dump defines or fills it.
  | has_keys  // The dump only declares keys on it.

type OwnUse =
  | described  // It's in --start, a link or an `empty` line.
  | mentioned  // It's only in a nocase line or a list of columns.

// `is_in_doubt` if nobody can tell which table it is, as with auth.users in a dump that has users.
pub data Choice { table: TableName, is_in_doubt: Bool }

pub fn Spellings.new(
  present: [TableName],
  description: Description,
  start: TableName,
  with_keys: [TableName] = [],
) -> Spellings {
  var in_dump = NameMap<DumpUse>(), own = NameMap<OwnUse>()
  for name in present { _ = in_dump.get_or_insert(name, :present) }
  for name in with_keys { _ = in_dump.get_or_insert(name, :has_keys) }
  for name in description.described_tables(start) { _ = own.get_or_insert(name, :described) }
  for column, _ in description.nocase { _ = own.get_or_insert(column.table, :mentioned) }
  for name, _ in description.column_orders { _ = own.get_or_insert(name, :mentioned) }
  Spellings { in_dump, own }
}

// Whether a name of the user's may mean the table that's spelled as `chosen`.
pub fn Spellings.may_mean(self, own: TableName, chosen: TableName) -> Bool {
  own.may_be(chosen) and may_be_all(own, @in_dump.matching(chosen))
}

// Returns the user's name for the table if there is one, and otherwise the dump's shortest. Returns
// none if `name` could mean several tables.
pub fn Spellings.choose(self, name: TableName) -> Choice? {
  found = @in_dump.matching(name)

  // A name without a schema means a table that the dump has, and not one that it only mentions.
  if name.has_schema() and not found.any(other => other.value == :present) {
    return Choice { table: @spell_absent(name), is_in_doubt: false }
  }

  shortest = if found.is_empty() {
    copy name
  } else {
    try names.common_name(found.map(other => other.name))
  }

  own = @own.matching(name)
    .first_where(own => {
      (own.value == :described or own.name.covers(shortest)) and may_be_all(own.name, found)
    })?.name

  Choice {
    table: own else in_lower_case(shortest),
    is_in_doubt: name.has_schema()
      and found.any(other => other.value == :present and not other.name.has_schema()),
  }
}

// For a name with a schema, of a table that the dump doesn't have.
fn Spellings.spell_absent(self, name: TableName) -> TableName {
  @own.matching(name).first_where(own => own.value == :described and own.name.has_schema())?.name
    else in_lower_case(name)
}

fn in_lower_case(name: TableName) -> TableName {
  TableName { parts: name.parts.map(part => part.lower_ascii()) }
}

fn may_be_all(name: TableName, others: [Entry<DumpUse>]) -> Bool {
  others.all(other => name.may_be(other.name))
}
