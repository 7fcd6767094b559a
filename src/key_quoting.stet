// 7 and '7' are read as one key, since a column converts one to the other. But in SQLite a column
// that has no type doesn't, and so may hold both. Only such a column is dumped with both quotings.
import ./inserts { RowText }
import ./tables { Layout }
import ./values

pub data MixedQuoting {}

pub type KeyQuoting {
  has_quotes: Map<Size, Bool> = Map(),  // For the first number in each key column.
}

pub fn KeyQuoting.new() -> KeyQuoting { KeyQuoting {} }

// Has to see the rows that are dropped too.
pub fn KeyQuoting.check(edit self, row: RowText, layout: Layout) {
  for key in layout.keys {
    span = row.values[key.position]
    literal = row.text[span.start..span.end]
    if not values.is_number(literal.trim_chars("'")) { continue }
    has_quotes = literal.starts_with("'")
    if @has_quotes.get_or_insert(key.column, has_quotes) != has_quotes { fail MixedQuoting {} }
  }
}
