// slim-dump: reads the command line and the files, and leaves the work to the other modules.
import cli
import io
import sql
import ./statements { CutShort, Statement, Statements }

// Copies a database dump, a statement at a time.
data Options {
  dump: cli.FileOrDash?,
  dialect: sql.Dialect = :postgres,  // whose quoting the dump uses
}

Options is cli.Cli { dump as "DUMP", dialect as "--dialect" }

fn run(options: Options) {
  var input = io.reader_or_stdin(options.dump?.path())
  var statements = Statements.new(options.dialect)
  io.with_stdout(write => {
    while input.next() is some(chunk) {
      statements.add(chunk, statement => write(whole(statement)))
    }

    rest = statements.finish(statement => write(whole(statement)))
    write(rest)
  })
}

fn whole(statement: Statement) -> List<u8> {
  concat([statement.lead, statement.text, statement.ending])
}

fn main() -> u8 {
  options = cli.read<Options>("slim-dump") catch e { return cli.report(e) }
  run(options) catch e {
    return match e {
      CutShort(cut) => io.report(1, "slim-dump: line {cut.line}: the dump ends in this statement")
      io.Error(error) => io.report(2, "slim-dump: {error}")
    }
  }

  0
}
