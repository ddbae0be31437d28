// These tests run the real main on a simulated machine.
import server/scenarios { CommandResult, run_command }

const term = `
  {
    "days": 12,
    "courses": [{"name": "geo", "units": [
      {"name": "rivers", "starts": 5, "lessons": [
        {"name": "maps", "size": "20MB", "revised": [{"day": 4, "size": "30MB"}]},
        {"name": "film", "size": "50MB"}
      ]},
      {"name": "coasts", "starts": 20, "lessons": [{"name": "tides", "size": 1, "published": 15}]}
    ]}],
    "families": [{"name": "Ng", "courses": ["geo"], "link": {"per_day": "10MB", "cap": "1GB"}}]
  }
  `

pub fn with_tool(files: [(Str, [u8])] = [], scene: fn()) {
  scenarios.run(main, autostart: false, files: files, scene)
}

// Runs the tool with the scenario as its standard input, and checks all that it prints.
pub fn expect_output(arguments: Str, scenario: Str, expected: Str) {
  with_tool(() => {
    expect run_command(arguments, input: scenario) == CommandResult { stdout: expected }
  })
}

test "the report says when each revision of each lesson became usable" with scenarios {
  expected = """
    Ng
    lesson            starts  rev  published  usable  pieces  by link  by mail  result
    geo/rivers/maps        5    1          1       2      20       20        0  on time, in an old revision
                                2          4       6      30       30        0
    geo/rivers/film        5    1          1      10      50       50        0  6 days late
    geo/coasts/tides      20    -          -       -       -        -        -  not due yet
    Link use by period: 100.0 MB (cap 1.0 GB). Parcels mailed: 0.

    Lessons after 12 days: 1 on time in an old revision, 1 late, 1 not due yet.
    Drives: 0 at the school, 0 away, 0 overdue.

    """
  with_tool([("term.json", term)], () => {
    expect run_command("term.json") == CommandResult { stdout: expected }
    expect run_command("-", input: term) == CommandResult { stdout: expected }
  })
}

test "a bad scenario exits with 1, and a missing one with 2" with scenarios {
  with_tool(() => {
    expect run_command("-", input: term.replace(`["geo"]`, `["gym"]`))
      == CommandResult { exit_code: 1, stderr: "lessons: Ng takes gym, which isn't a course\n" }
    expect run_command("x")
      == CommandResult { exit_code: 2, stderr: "lessons: \"x\": no such file or folder\n" }
  })
}

test "a seed repeats its losses, and --seed overrides the scenario's" with scenarios {
  lossy = term.replace(`"cap"`, `"loss_percent": 40, "cap"`)
  with_tool(() => {
    seeded = run_command("-", input: lossy.replace(`"days"`, `"seed": 7, "days"`))
    expect seeded.exit_code == 0 and seeded == run_command("- --seed 7", input: lossy)
    expect seeded != run_command("-", input: lossy)
  })
}

const example: [u8] = embed "../examples/term.json"

test "the README's example gives what the README shows" with scenarios {
  with_tool(() => {
    printed = run_command("-", input: example.utf8_lossy()).stdout
    expect printed.contains("\nNo link. Parcels mailed: 1.\n")
    expect printed.ends_with(
      "Lessons after 75 days: 11 on time, 1 late.\nDrives: 3 at the school, 0 away, 1 overdue.\n"
    )
  })
}
