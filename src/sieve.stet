// Decides each row from the keys that have been kept.
import ./kept { Kept, is_satisfied }
import ./rows { Row }

pub type Sieve { pub readonly kept: Kept = Kept() }

pub fn Sieve.new() -> Sieve { Sieve {} }

pub fn Sieve.offer(edit self, take row: Row) {
  // A row whose parents were all kept is kept as it is.
  claim if is_satisfied(old row, old @kept.keys) {
    @kept.output() == (old @kept).output() + [old row]
  }

  for edit reference in row.references {
    if reference.is_blanked or @kept.keys.has(reference.target) { continue }
    if not reference.is_optional { return }
    reference.blank()
  }

  @kept.admit(row)
}

// Returns the rows that can be written now.
pub fn Sieve.take_ready(edit self) -> List<Row> { @kept.take_ready() }
