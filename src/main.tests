// These tests run the real main on a simulated machine.
import server/scenarios { CommandResult, run_command }

test "a dump is copied, and one that's cut short is refused" with scenarios {
  scenarios.run(main, autostart: false, files: [("dump", "-- a\nb;\n")], () => {
    expect run_command("dump") == CommandResult { stdout: "-- a\nb;\n" }
    expect run_command("", input: "a;\nb") == CommandResult {
      exit_code: 1,
      stdout: "a;\n",
      stderr: "slim-dump: line 2: the dump ends in this statement\n",
    }
  })
}
