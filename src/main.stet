// slim-dump: reads the command line and the files, and leaves the work to the other modules.
import cli
import io
import sql
import system
import ./as_dumped
import ./dump_file { DumpFile, NotRegular }
import ./links { BadLine, Description, EmptiedStart }
import ./order { Circles }
import ./refusals { Changed, Refusal }
import ./sample { Percent }
import ./sifter { Settings }
import ./slim { Slimmer }

// Cuts a dump of INSERT statements down to a sample of one table and the rows that depend on it.
data Options {
  dump: cli.FileOrDash?,
  links: cli.File?,                  // the description of which columns refer to which tables
  start: StartColumn,                // the table to sample and its key, such as customers.id
  percent: Percent,                  // how much of that table to keep, from 0 to 100
  seed: u64 = 0,                     // another seed gives another sample
  dialect: sql.Dialect = :postgres,  // whose quoting the dump uses
  allow_missing: Bool,               // take a described table that isn't in the dump to be empty
  // read the file more than once, so that its tables may come in any order, and take links from it
  as_dumped: Bool,
} where as_dumped or links is not none, "--links is needed"

Options is cli.Cli {
  dump as "DUMP",
  links as "-l --links",
  start as "-s --start TABLE.KEY",
  percent as "-p --percent",
  dialect as "--dialect"
}

type StartColumn = Text where links.parse_column(it) is not none, "has to be like customers.id"

// What's wrong with the links, which only shows once the whole dump has been read.
data Gaps { messages: List<Text> }

fn run(options: Options) {
  lines = if options.links is some(file) { io.read_text(file.path()) } else { "" }
  start = links.parse_column(options.start) else panic("StartColumn has checked it")
  settings = Settings {
    start,
    percent: options.percent,
    seed: options.seed,
    dialect: options.dialect,
  }

  description = if options.as_dumped { links.parse_lines(lines) } else { links.parse(lines) }
  description.check_start(start.table)
  slimmer = if options.as_dumped {
    slim_as_dumped(options.dump?.path(), description, settings)
  } else {
    slim_stream(options.dump?.path(), description, settings)
  }

  keys = Set.of(slimmer.unlinked_keys().map(key => key.text()))  // One may be declared twice.
  var messages = keys.map(key => "{key}, but no link covers that foreign key")

  for link in slimmer.unblankable_links() {
    messages.push("{link.from.text()} can't be NULL, so its link can't be optional")
  }

  names = slimmer.missing_tables().map(name => name.text())
  if not (names.is_empty() or options.allow_missing) {
    messages.push("not in the dump: {names.join(", ")} (if empty, pass --allow-missing)")
  }

  if not messages.is_empty() { fail Gaps { messages } }
}

fn slim_stream(path: Path?, description: Description, settings: Settings) -> Slimmer {
  var input = io.reader_or_stdin(path)
  var slimmer = Slimmer(description, settings)
  io.with_stdout(write => {
    while input.next() is some(chunk) { write(slimmer.add(chunk)) }
    write(slimmer.finish())
  })

  slimmer
}

fn slim_as_dumped(path: Path?, own: Description, settings: Settings) -> Slimmer {
  var file = DumpFile(path)
  var slimmer = as_dumped.prepare(
    own,
    settings,
    (part, handle) => match part {
      :whole => file.read_all(handle)
      :rows(stretch) => file.read(stretch, handle)
    },
    link => io.print_error(link.line()),
  )

  io.with_stdout(write => {
    file.read_all(chunk => write(slimmer.add(chunk)))
    write(slimmer.finish())
  })

  slimmer
}

fn report(exit_code: u8, message: Str) -> u8 {
  io.report(exit_code, "slim-dump: {system.unquoted_line(message)}")
}

fn report_line(options: Options, line: Int, message: Str) -> u8 {
  file = options.links else panic("only a links file has lines")
  report(2, "{file.text()}: line {line}: {message}")
}

fn main() -> u8 {
  options = cli.read<Options>("slim-dump") catch e { return cli.report(e) }
  run(options) catch e {
    return match e {
      Refusal(refusal) => report(1, "line {refusal.line}: {refusal.reason}")
      Gaps(gaps) => {
        for message in gaps.messages { _ = report(1, message) }
        1
      }
      Circles(circles) => {
        for group in circles.groups {
          names = group.map(table => table.text()).sorted().join(", ")
          _ = report(1, "a circle of required links needs an optional one: {names}")
        }

        1
      }
      Changed(_) => report(1, "the dump changed while it was being read")
      NotRegular(_) => report(2, "with --as-dumped, DUMP has to be a regular file")
      BadLine(bad) => report_line(options, bad.line, bad.mistake.message)
      EmptiedStart(bad) =>
        report_line(options, bad.line, "the starting table, {bad.table.text()}, can't be emptied")
      io.Error(error) => report(2, "{error}")
    }
  }

  0
}
