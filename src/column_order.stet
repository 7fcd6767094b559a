// Follows the order of a table's columns through the dump, for INSERTs that don't list them.
import ./names { TableName }

// What a CREATE TABLE or an ALTER TABLE does to that order. `columns` is none if the statement
// doesn't spell them all out, which an ALTER TABLE never does.
pub data ColumnChange { table: TableName, columns: List<Text>? }

// What the dump has said so far about the order of the columns under one name.
pub type ColumnOrder = unsaid | known(List<Text>) | unknown

pub fn ColumnOrder.columns(self) -> List<Text>? {
  if self is :known(columns) { columns } else { none }
}

// A later CREATE TABLE may be for another table of that name, or be ignored. So it can agree with
// the order or put it in doubt, but never replace it or bring it back.
pub fn ColumnOrder.after(self, change: ColumnChange) -> ColumnOrder {
  claim self is :unsaid or result is :unknown or result == self

  columns = change.columns else return :unknown
  match self {
    :unsaid => :known(columns)
    :known(earlier) if in_lower_case(earlier) == in_lower_case(columns) => self
    else => :unknown
  }
}

fn in_lower_case(columns: [Text]) -> List<Text> { columns.map(name => name.lower_ascii()) }
