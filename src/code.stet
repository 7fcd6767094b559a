// A statement in the two ways that MySQL may read it. It runs the code in a comment such as
// /*!50003 … */ unless it's older than that version, and a dump doesn't say which server will load
// it. This is the only place where such comments are opened.
import sql
import ./cursor { Cursor }
import ./hidden

pub type Code {
  pub readonly plain: Cursor,  // It skips them, like any other comment.
  opened_text: List<u8>?,
}

pub fn Code.new(text: [u8], dialect: sql.Dialect) -> Code {
  Code { plain: Cursor(text, dialect), opened_text: hidden.with_comments_opened(text, dialect) }
}

// Reads the code in those comments too. Returns none if the statement has none.
pub fn Code.opened(self) -> Cursor? {
  if @opened_text is some(text) { Cursor(text, @plain.dialect) } else { none }
}
