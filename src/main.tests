// These tests run the real main on a simulated machine.
import server/scenarios { CommandResult, run_command, start_command }

const demo: Str = embed "../demo/night.json"
const demo_plan: Str = embed "../demo/plan.txt"

fn with_tool(scene: fn()) {
  scenarios.run(main, autostart: false, files: [("night.json", demo)], scene)
}

fn refusal(message: Str) -> CommandResult {
  CommandResult { exit_code: 1, stderr: "render-shares: {message}\n" }
}

test "the demo is planned from a file or from standard input" with scenarios {
  with_tool(() => {
    expect run_command("night.json") == CommandResult { stdout: demo_plan }
    expect run_command("", input: demo) == CommandResult { stdout: demo_plan }
  })
}

test "--json prints the plan as JSON" with scenarios {
  with_tool(() => {
    report = json.decode_strict<Report>(run_command("--json night.json").stdout)
    expect report.tables() == demo_plan
  })
}

test "a mistake in the night is named, and nothing is planned" with scenarios {
  with_tool(() => {
    expect run_command("", input: demo.replace(`"draft": 3,`, `"draft": -3,`))
      == refusal(`"shots.harbor_020.minutes_per_frame.draft": must be 0 to 1000000000`)
    expect run_command("", input: demo.replace(`["foam"]`, `["fog"]`))
      == refusal("shot harbor_020: it needs fog, which isn't in simulations")
    expect run_command("", input: demo.replace("meadow_120", "meadow_110"))
      == refusal(`"shots.meadow_110": appears twice`)
  })
}

// Skipping an unknown name would let this final delivery be thinned.
test "a misspelled is_final is refused" with scenarios {
  with_tool(() => {
    result = run_command("", input: demo.replace("is_final", "final"))
    expect result.exit_code == 1 and result.stdout == ""
    expect result.stderr.contains("Did you mean is_final?")
  })
}

test "a missing file exits with 2" with scenarios {
  with_tool(() => {
    expect run_command("x")
      == CommandResult { exit_code: 2, stderr: "render-shares: \"x\": no such file or folder\n" }
  })
}

test "a reader that goes away ends the tool with 141" with scenarios {
  with_tool(() => {
    process = start_command("night.json")
    process.close_output()
    expect process.wait_for_exit(1m) == 141
  })
}
