// Puts what's wrong with a statement into words.
import ./constraints { UnreadableKey }
import ./hazards { Hazard }
import ./inserts { Malformed }
import ./key_quoting { MixedQuoting }
import ./shared_rows { SharedRows }
import ./tables { Mismatch }
import ./values { NotConstant }

// Why the dump can't be slimmed, and the line of the statement that showed it.
pub data Refusal { line: Int, reason: Text }

// Two readings of a dump file don't agree.
pub data Changed {}

pub data WrongWidth { values: Size, columns: Size }

fn WrongWidth.message(self) -> Text {
  found = @values.with_noun("value", "values")
  "a row has {found} for {@columns.with_noun("column", "columns")}"
}

// Does the work for the statement on this line, and turns any failure into a Refusal.
pub fn at_line(
  line: Int,
  work: fn() fails Malformed | Hazard | Mismatch | SharedRows | UnreadableKey | NotConstant | MixedQuoting | WrongWidth,
) {
  work() catch e {
    reason: Text = match e {
      Malformed(malformed) => "this isn't a simple INSERT: {malformed.message}"
      Hazard(hazard) => hazard.message()
      Mismatch(mismatch) => mismatch.message()
      SharedRows(shared) => shared.message()
      UnreadableKey(_) => "a foreign key can't be read, so the links can't be checked against it"
      NotConstant(_) => "a key or a reference isn't a constant"
      MixedQuoting(_) =>
        "a key column has numbers with and without quotes, which SQLite may keep apart"
      WrongWidth(width) => width.message()
    }

    fail Refusal { line, reason }
  }
}
