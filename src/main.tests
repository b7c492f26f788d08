// These tests run the real main on a simulated machine.
import server/scenarios { CommandResult, run_command, write_file }

const weak = "load load light\nload store light\nstore load full\nstore store light\n"

fn with_tool(scene: fn()) {
  scenarios.run(main, autostart: false, files: [("weak", weak), ("empty", "")], scene)
}

fn refusal(message: Str) -> CommandResult {
  CommandResult { exit_code: 2, stderr: "fences: {message}\n" }
}

test "a mistake in the table is reported with its file and line" with scenarios {
  with_tool(() => {
    expect run_command("empty -t weak") == CommandResult {}
    expect run_command("empty -t lost") == refusal("lost: no such file or folder")

    write_file("short", "load load light\n")
    expect run_command("empty -t short") == refusal("short: there's no row for 'load store'")

    write_file("wrong", "\nload load no\n")
    expect run_command("empty -t wrong")
      == refusal("wrong:2: expected kept, light or full, not 'no'")
  })
}

test "a mistake in the code is reported with its file and line" with scenarios {
  with_tool(() => {
    write_file("wrong", "thread a\n  leap\n")
    expect run_command("wrong -t weak") == refusal("wrong:2: there's no instruction 'leap'")
  })
}
