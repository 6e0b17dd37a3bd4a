// These tests run the real main on a simulated machine.
import server/scenarios { CommandResult, run_command, start_command }
import ./model
import ./model_tables { expect_tables, printed_rows }
import ./night { Shot }
import ./random_nights { NightKind, random_night }
import ./samples

const demo: Str = embed "../demo/night.json"
const demo_plan: Str = embed "../demo/plan.txt"

fn with_tool(scene: fn()) {
  scenarios.run(main, autostart: false, files: [("night.json", demo)], scene)
}

// What the command prints, for tests that try too many nights to start it for each.
fn output_for(input: [u8], as_json: Bool = false, next: Bool = false) -> Text {
  answer(input, Options { file: none, as_json, next })
}

fn refusal(message: Str) -> CommandResult {
  CommandResult { exit_code: 1, stderr: "render-shares: {message}\n" }
}

test "the demo is planned from a file or from standard input" with scenarios {
  with_tool(() => {
    expect run_command("night.json") == CommandResult { stdout: demo_plan }
    expect run_command("", input: demo) == CommandResult { stdout: demo_plan }
  })
}

test "--json prints the plan as JSON" with scenarios {
  with_tool(() => {
    report = json.decode_strict<Report>(run_command("--json night.json").stdout)
    expect report.tables() == demo_plan
  })
}

test "--next prints a night that doesn't buy the demo's work again" with scenarios {
  with_tool(() => {
    next = run_command("--next night.json")
    expect next.exit_code == 0 and next.stderr == ""
    tomorrow = run_command("", input: next.stdout).stdout
    expect printed_rows(tomorrow, "REUSING")
      == ["harbor_010 72 -", "meadow_110 120 -", "meadow_120 100 -"]
    expect printed_rows(tomorrow, "SIMULATION") == ["foam full 180 harbor"]
  })
}

test "--next warns on standard error of the work that it drops" with scenarios {
  night = `
    {"machine_minutes": 100, "show_budget_minutes": {"harbor": 5000},
     "simulations": {
       "ocean": {"show": "harbor", "minutes": {"full": 50}}},
     "shots": {
       "dock": {"show": "harbor", "artist": "Ana", "due": "2027-01-11",
         "wants": {"frames": "1-100", "quality": "full"}, "minutes_per_frame": {"full": 10},
         "is_final": true, "needs": ["ocean"], "done": [{"frames": "1-98", "quality": "full"}]}}}
    `
  next = """
    \{
      "machine_minutes": 100,
      "license_hours": \{},
      "show_budget_minutes": \{
        "harbor": 5000
      },
      "simulations": \{
        "ocean": \{
          "show": "harbor",
          "minutes": \{
            "full": 50
          },
          "licenses": [],
          "needs": []
        }
      },
      "shots": \{
        "dock": \{
          "show": "harbor",
          "artist": "Ana",
          "due": "2027-01-11",
          "is_final": true,
          "wants": \{
            "frames": "1-100",
            "quality": "full"
          },
          "accepts": [],
          "minutes_per_frame": \{
            "full": 10
          },
          "licenses": [],
          "needs": [
            "ocean"
          ],
          "done": []
        }
      }
    }

    """
  stderr = "Warning: 1 final delivery is left out.\nWarning: shot dock has stale work.\n"
  with_tool(() => {
    expect run_command("--next", input: night) == CommandResult { stdout: next, stderr }
  })
}

test "--next carries nothing over for a shot of over 10,000 frames, and doesn't warn"
    with scenarios {
  night = `
    {"machine_minutes": 130, "show_budget_minutes": {"harbor": 5000}, "head_starts": true,
     "simulations": {
       "ocean": {"show": "harbor", "minutes": {"draft": 20, "full": 50}}},
     "shots": {
       "dock": {"show": "harbor", "artist": "Ana", "due": "2027-01-11",
         "wants": {"frames": "1-20", "quality": "full"},
         "minutes_per_frame": {"draft": 1, "full": 10},
         "accepts": [{"frames": "1-20", "quality": "draft"}], "needs": ["ocean"]},
       "long_take": {"show": "harbor", "artist": "Bo", "due": "2027-01-11",
         "wants": {"frames": "1-10001", "quality": "full"}, "minutes_per_frame": {"full": 1},
         "accepts": [{"frames": "1-25", "quality": "full"}]}}}
    `
  next = """
    \{
      "machine_minutes": 130,
      "license_hours": \{},
      "show_budget_minutes": \{
        "harbor": 5000
      },
      "simulations": \{
        "ocean": \{
          "show": "harbor",
          "minutes": \{
            "draft": 20,
            "full": 50
          },
          "licenses": [],
          "needs": [],
          "done": "full"
        }
      },
      "shots": \{
        "dock": \{
          "show": "harbor",
          "artist": "Ana",
          "due": "2027-01-11",
          "is_final": false,
          "wants": \{
            "frames": "1-20",
            "quality": "full"
          },
          "accepts": [
            \{
              "frames": "1-20",
              "quality": "draft"
            }
          ],
          "minutes_per_frame": \{
            "draft": 1,
            "full": 10
          },
          "licenses": [],
          "needs": [
            "ocean"
          ],
          "done": [
            \{
              "frames": "1-20",
              "quality": "draft"
            },
            \{
              "frames": "1-3",
              "quality": "full"
            }
          ]
        },
        "long_take": \{
          "show": "harbor",
          "artist": "Bo",
          "due": "2027-01-11",
          "is_final": false,
          "wants": \{
            "frames": "1-10001",
            "quality": "full"
          },
          "accepts": [
            \{
              "frames": "1-25",
              "quality": "full"
            }
          ],
          "minutes_per_frame": \{
            "full": 1
          },
          "licenses": [],
          "needs": [],
          "done": []
        }
      },
      "head_starts": true
    }

    """
  with_tool(() => {
    expect run_command("--next", input: night) == CommandResult { stdout: next }
  })
}

test "with head starts, the whole demo is as wanted on the third night" with scenarios {
  with_tool(() => {
    first = demo.replace(`"shots"`, `"head_starts": true, "shots"`)
    second = run_command("--next", input: first).stdout
    third = run_command("--next", input: second).stdout
    expect printed_rows(run_command("", input: first).stdout, "HEAD START")
      == ["meadow_120 full 440 1001-1022"]
    expect printed_rows(run_command("", input: second).stdout, "HEAD START")
      == ["meadow_120 full 2000 1023-1122"]
    expect run_command("", input: third).stdout.starts_with("4 shots: 4 as wanted")
  })
}

test "--next keeps head_starts as it's given, and doesn't add it" {
  expect not output_for(demo, next: true).contains("head_starts")
  setting = `"head_starts": ` + each("true", "false")
  expect output_for(demo.replace(`"shots"`, setting + `, "shots"`), next: true).contains(setting)
}

test "--next with --json is a wrong option" with scenarios {
  with_tool(() => {
    result = run_command(each("--next --json", "--json --next"), input: demo)
    expect result.exit_code == 2 and result.stdout == ""
    expect result.stderr.contains("--next can't be used with --json")
  })
}

test "a shot of over 10,000 frames that has any done is refused by name" with scenarios {
  night = `
    {"machine_minutes": 100, "show_budget_minutes": {"harbor": 1000},
     "shots": {
       "long_take": {"show": "harbor", "artist": "Ana", "due": "2027-01-11",
         "wants": {"frames": "1-10001", "quality": "full"}, "minutes_per_frame": {"full": 1},
         "done": [{"frames": "1", "quality": "full"}]}}}
    `
  with_tool(() => {
    expect run_command(each("", "--next"), input: night)
      == refusal("shot long_take: it wants over 10,000 frames, so it can't have any that are done")
  })
}

test "simulations that need each other are refused, even if no shot needs them" with scenarios {
  night = `
    {"machine_minutes": 100, "show_budget_minutes": {"harbor": 5000},
     "simulations": {
       "foam": {"show": "harbor", "minutes": {"full": 5}, "needs": ["ocean"]},
       "ocean": {"show": "harbor", "minutes": {"full": 5}, "needs": ["foam"]}},
     "shots": {
       "dock": {"show": "harbor", "artist": "Ana", "due": "2027-01-11",
         "wants": {"frames": "1-10", "quality": "full"}, "minutes_per_frame": {"full": 1}}}}
    `
  with_tool(() => {
    expect run_command("", input: night)
      == refusal("simulation foam: it needs itself: foam -> ocean -> foam")
  })
}

test "a mistake in the night is named, and nothing is planned" with scenarios {
  with_tool(() => {
    expect run_command("", input: demo.replace(`"draft": 3,`, `"draft": -3,`))
      == refusal(`"shots.harbor_020.minutes_per_frame.draft": must be 0 to 1000000000`)
    expect run_command("", input: demo.replace(`["foam"]`, `["fog"]`))
      == refusal("shot harbor_020: it needs fog, which isn't in simulations")
    expect run_command("", input: demo.replace("1001-1096x4", "1001-1097x4")) == refusal(
      "shot harbor_020: it accepts 1001-1097x4 at draft quality, which goes beyond what it wants"
    )
    expect run_command("", input: demo.replace("meadow_120", "meadow_110"))
      == refusal(`"shots.meadow_110": appears twice`)
  })
}

test "a license can have ten million hours, and is never rounded up" with scenarios {
  with_tool(() => {
    most = run_command("", input: demo.replace("7.5", "10000000")).stdout
    expect printed_rows(most, "LIMIT").has("houdini license 480 600000000")
    expect run_command("", input: demo.replace("7.5", "10000000.01"))
      == refusal(`"license_hours.houdini": must be 0 to 10000000`)
    expect run_command("", input: demo.replace("7.5", "7.499"))
      == refusal(`"license_hours.houdini": must have at most 2 digits after the point`)
  })
}

// Skipping an unknown name would let this final delivery be thinned.
test "a misspelled is_final is refused" with scenarios {
  with_tool(() => {
    result = run_command("", input: demo.replace("is_final", "final"))
    expect result.exit_code == 1 and result.stdout == ""
    expect result.stderr.contains("Did you mean is_final?")
  })
}

test "head_starts has to be true or false" with scenarios {
  night = `
    {"machine_minutes": 60, "show_budget_minutes": {"harbor": 1000}, "head_starts": "yes",
     "shots": {
       "dock": {"show": "harbor", "artist": "Ana", "due": "2027-01-11",
         "wants": {"frames": "1-12", "quality": "full"}, "minutes_per_frame": {"full": 10}}}}
    `
  with_tool(() => {
    result = run_command("", input: night.replace(`"yes"`, each(`"yes"`, "null", "1")))
    expect result.exit_code == 1 and result.stdout == ""
    expect result.stderr.contains("head_starts")
  })
}

test "a missing file exits with 2" with scenarios {
  with_tool(() => {
    file = each("x", "missing.json")
    stderr = "render-shares: \"{file}\": no such file or folder\n"
    expect run_command(file) == CommandResult { exit_code: 2, stderr }
  })
}

test "a reader that goes away ends the tool with 141" with scenarios {
  with_tool(() => {
    process = start_command("night.json")
    process.close_output()
    expect process.wait_for_exit(1m) == 141
  })
}

// The proofs stop at a Night and a Report. This goes from the text that's read to what's printed.
test "the printed tables say what the plain model does" {
  kind = each(NightKind.all)
  for seed in 0..300 {
    night = random_night(kind, seed)
    expect_tables(output_for(json.encode(night)), night)
  }
}

test "the printed JSON reads back as the report" (seed: Int) {
  night = random_night(each(NightKind.all), seed)
  expect json.decode_strict<Report>(output_for(json.encode(night), as_json: true))
    == Report(allocate(night))
}

test "what --next prints reads back as the next night, in the same order" (seed: Int) {
  night = random_night(each(NightKind.all), seed)
  printed = json.decode_strict<Night>(output_for(json.encode(night), next: true))
  expect printed == model.next_night(night, model.allocate(night))
  expect printed.shots.keys() == night.shots.keys()
  expect printed.simulations.keys() == night.simulations.keys()
  expect printed.limits() == night.limits()
}

// Runs the night both ways, and returns how many warnings its plan has.
fn expect_same_warnings(night: Night) -> Int {
  input = json.encode(night)
  warnings = run_command("", input).stdout
    .lines()
    .filter(line => line.starts_with("Warning:"))
    .map(line => "{line}\n")
  next = run_command("--next", input)
  expect next.exit_code == 0 and next.stderr == warnings.join("")
  expect json.decode_strict<Night>(next.stdout) == allocate(night).next_night()
  warnings.size
}

test "--next gives just the plan's warnings, in their order" with scenarios {
  with_tool(() => {
    counts = List.filled_by(
      60,
      seed => expect_same_warnings(random_night(:resumed_with_head_starts, seed)),
    )
    expect counts.has(0) and counts.count(count => count >= 3) >= 10
  })
}

test "--next gives a warning word for word, whatever a name holds" with scenarios {
  var odd = ` "quoted" \ `
  for code in 0..0x2070 {
    odd.push_char(Char.of(u32(code)) else panic("that's a character"))
  }

  stale = Shot { ..samples.shot(), needs: ["sea"], done: [samples.version("1", :draft)] }
  night = samples.night_of(0, [("a{odd}", stale)], [("sea", samples.simulation())])
  with_tool(() => { expect expect_same_warnings(night) == 1 })
}
