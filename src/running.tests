// Runs the real main on a dump file. Of the keys 1 to 4, 1 and 4 are in the sample.
import server/scenarios { CommandResult, run_command }
import ./main

pub const modes: [Str] = ["", "--as-dumped"]

pub fn slim(options: Str, links: Str, dump: Str, start: Str = "customers.id") -> CommandResult {
  var outcome = CommandResult {}
  files = [("links", links.bytes), ("dump", dump.bytes)]
  scenarios.run(main.main, autostart: false, files: files, () => {
    outcome = run_command("--links links --start {start} --percent 50 {options} dump")
  })

  outcome
}

// The line of standard error for a key that lacks its link.
pub fn named(key: Str) -> Text { "slim-dump: {key}, but no link covers that foreign key\n" }
