// The helpers for tests that run the real main, on a simulated machine. At 50%, the keys 1, 4 and 6
// are in the sample, and 2, 3 and 5 aren't.
import sql
import server/scenarios { CommandResult, run_command, start_command }
import ./main

pub const modes: [Str] = ["", "--as-dumped"]

// Runs the scene on a machine that has the files `links` and `dump`.
pub fn with_files(dump: [u8], links: Str, scene: fn()) {
  files = [("links", links.bytes), ("dump", dump)]
  scenarios.run(main.main, autostart: false, files: files, scene)
}

// Runs one command there. `input` is its standard input.
pub fn run(arguments: Str, dump: Str = "", links: Str = "", input: Str = "") -> CommandResult {
  var outcome = CommandResult {}
  with_files(dump, links, () => { outcome = run_command(arguments, input: input) })
  outcome
}

// Keeps half of a dump that's in a file.
pub fn slim(
  dump: Str,
  links: Str,
  options: Str = "",
  start: Str = "customers.id",
) -> CommandResult {
  run("--links links --start {start} --percent 50 {options} dump", dump, links)
}

// Keeps half of a dump that's on standard input.
pub fn slim_stdin(
  dump: Str,
  links: Str,
  dialect: sql.Dialect = :postgres,
  start: Str = "customers.id",
) -> CommandResult {
  run("-l links -s {start} -p 50 --dialect {dialect.name}", links: links, input: dump)
}

// Keeps half of a dump file with --as-dumped. If there are no links, it's given no links file.
pub fn slim_as_dumped(
  dump: Str,
  links: Str = "",
  dialect: sql.Dialect = :postgres,
) -> CommandResult {
  options = "--dialect {dialect.name} {if links.is_empty() { "" } else { "--links links" }}"
  run("--as-dumped --start customers.id --percent 50 {options} dump", dump, links)
}

pub data ByteResult { exit_code: Int? = 0, stdout: List<u8>, stderr: Text = "" }

// Runs --as-dumped on a dump that needn't be UTF-8.
pub fn slim_bytes(dump: [u8], links: Str = "", percent: Int = 50) -> ByteResult {
  var outcome = ByteResult { stdout: [] }
  with_files(dump, links, () => {
    process = start_command("--as-dumped -l links -s customers.id -p {percent} dump")
    exit_code = process.wait_for_exit(1m)
    outcome = ByteResult { exit_code, stdout: process.stdout_bytes(), stderr: process.stderr() }
  })

  outcome
}

// A run that ends with one message, and no output.
pub fn failure(exit_code: u8, message: Str) -> CommandResult {
  CommandResult { exit_code, stderr: "slim-dump: {message}\n" }
}

// The line of standard error for a key that lacks its link.
pub fn named(key: Str) -> Text { "slim-dump: {key}, but no link covers that foreign key\n" }

// Leaves out each line that has one of the texts.
pub fn without(dump: Str, texts: [Str]) -> Text {
  dump.split('\n').filter(line => not texts.any(text => line.contains(text))).join("\n")
}
