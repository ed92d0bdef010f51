// These tests run the real main on a simulated machine.
import server/scenarios { CommandResult, run_command }

fn with_tool(scene: fn()) { scenarios.run(main, autostart: false, scene) }

test "grow prints a plan, which only a seed repeats" with scenarios {
  with_tool(() => {
    expect run_command("grow 2 1") == CommandResult { stdout: "+--+--+\n|     |\n+--+--+\n" }
    expect run_command("grow 9 9 --seed 1") == run_command("grow 9 9 --seed 1")
    expect run_command("grow 9 9 --seed 1") != run_command("grow 9 9 --seed 2")
    expect run_command("grow 9 9") != run_command("grow 9 9")
  })
}

test "a wrong command line exits with 2" with scenarios {
  with_tool(() => {
    for arguments in ["", "prune", "grow 3", "grow 0 3", "grow 3 -1", "grow 70000 70000"] {
      outcome = run_command(arguments)
      expect outcome.exit_code == 2 and outcome.stdout == "" and outcome.stderr != ""
    }
  })
}
