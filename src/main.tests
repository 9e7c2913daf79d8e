// These tests run the real main on a simulated machine.
import server/scenarios { run_command }

fn with_game(scene: fn()) { scenarios.run(main, autostart: false, scene) }

test "a seed repeats a game" with scenarios {
  with_game(() => {
    first = run_command("--seed 7", input: "\n\n")
    expect first.exit_code == 0 and first.stderr == ""
    expect first.stdout.starts_with("Half a Scale Each (seed 7)\n")
    expect run_command("--seed 7", input: "\n\n") == first
    expect run_command("--seed 8", input: "\n\n").stdout.lines()[1..] != first.stdout.lines()[1..]
  })
}

test "quit ends the game, and so does the end of the input" with scenarios {
  with_game(() => {
    expect run_command("", input: "quit\r\nhelp\n").stdout.ends_with("\nThanks for playing.\n")
    expect run_command("", input: "").exit_code == 0
  })
}

test "a seed has to be a number" with scenarios {
  with_game(() => {
    refused = run_command("--seed seven")
    expect refused.exit_code == 2 and refused.stdout == "" and refused.stderr.contains("integer")
  })
}
