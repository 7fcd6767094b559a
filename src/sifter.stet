// Takes the INSERTs of described tables, samples their rows, and passes them through the sieve.
import sql
import ./cursor { Cursor }
import ./inserts { RowText }
import ./key_quoting { KeyQuoting }
import ./links { Column }
import ./reading { read_row, value_at }
import ./refusals { WrongWidth }
import ./rows { Frame, Key, Row }
import ./sample { Percent }
import ./sieve { Sieve }
import ./statements { Statement }
import ./tables { TableId, Tables }

pub data Settings { start: Column, percent: Percent, seed: u64, dialect: sql.Dialect }

pub type Sifter {
  pub readonly settings: Settings,
  pub sieve: Sieve,  // The kept rows are taken from here.
  key_quoting: KeyQuoting = KeyQuoting(),
  insert_count: Int = 0,
}

pub fn Sifter.new(take settings: Settings, take promised: Set<Key> = Set()) -> Sifter {
  Sifter { settings, sieve: Sieve(promised) }
}

// `cursor` is just past the table's name.
pub fn Sifter.sift(
  edit self,
  statement: Statement,
  take cursor: Cursor,
  tables: Tables,
  table: TableId,
) {
  proved require not tables.is_emptied(table)

  insert = inserts.read_rows(cursor)
  layout = tables.layout(table, insert.columns)

  // Comments are written even if their statement goes, but blank lines go with it.
  @insert_count += 1
  frame = Frozen.of(Frame {
    number: @insert_count,
    head: if statement.has_comments() { copy insert.head } else { statement.lead + insert.head },
    tail: insert.tail + statement.ending,
  })

  for text in insert.rows {
    if text.values.size != layout.width {
      fail WrongWidth { values: text.values.size, columns: layout.width }
    }

    if @settings.dialect == :sqlite { @key_quoting.check(text, layout) }
    if layout.sample_at is some(position) and not @is_sampled(text, position) { continue }
    @sieve.offer(read_row(text, layout, frame, @settings.dialect))
  }
}

// A row whose key is NULL is sampled by its whole text.
fn Sifter.is_sampled(self, row: RowText, position: Size) -> Bool {
  key = value_at(row, position, @settings.dialect) else :spelled(row.text)
  sample.is_sampled(key, @settings.percent, @settings.seed)
}
