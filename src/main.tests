// These tests run the real main on a simulated machine, and check its options and exit codes. Those
// in stories/ run it on one subject each.
import server/scenarios { CommandResult, run_command }
import ./stories/terms { course, family, lesson, term, unit }

pub fn with_tool(files: [(Str, [u8])] = [], scene: fn()) {
  scenarios.run(main, autostart: false, files: files, scene)
}

// Runs the tool with the scenario as its standard input, and checks all that it prints.
pub fn expect_output(arguments: Str, scenario: Str, expected: Str) {
  with_tool(() => {
    expect run_command(arguments, input: scenario) == CommandResult { stdout: expected }
  })
}

const geo: Text = course("geo", [
  unit("rivers", 5, [
    lesson("maps", "20MB", `"revised": [{"day": 4, "size": "30MB"}]`),
    lesson("film", "50MB"),
  ]),
  unit("coasts", 20, [lesson("tides", "1", `"published": 15`)]),
])

const link = `"link": {"per_day": "10MB", "cap": "1GB"}`

test "the report says when each revision of each lesson became usable" with scenarios {
  scenario = term(`"days": 12`, [geo], [family("Ng", ["geo"], link)])
  expected = """
    Ng
    lesson            starts  rev  published  usable  pieces  by link  by mail  result
    geo/rivers/maps        5    1          1       2      20       20        0  on time, in an old revision
                                2          4       6      30       30        0
    geo/rivers/film        5    1          1      10      50       50        0  6 days late
    geo/coasts/tides      20    -          -       -       -        -        -  not due yet
    Link use by period: 100.0 MB (cap 1.0 GB). Parcels mailed: 0.

    Lessons after 12 days: 1 on time in an old revision, 1 late, 1 not due yet.
    Drives: 0 at the school, 0 away, 0 overdue.

    """
  with_tool([("term.json", scenario)], () => {
    expect run_command("term.json") == CommandResult { stdout: expected }
    expect run_command("-", input: scenario) == CommandResult { stdout: expected }
  })
}

test "a bad scenario exits with 1, and a missing one with 2" with scenarios {
  with_tool(() => {
    expect run_command("-", input: term(`"days": 12`, [geo], [family("Ng", ["gym"], link)]))
      == CommandResult { exit_code: 1, stderr: "lessons: Ng takes gym, which isn't a course\n" }
    expect run_command("x")
      == CommandResult { exit_code: 2, stderr: "lessons: \"x\": no such file or folder\n" }
  })
}

test "a seed repeats its losses, and --seed overrides the scenario's" with scenarios {
  ng = family("Ng", ["geo"], `"link": {"per_day": "10MB", "loss_percent": 40, "cap": "1GB"}`)
  lossy = term(`"days": 12`, [geo], [ng])
  with_tool(() => {
    seeded = run_command("-", input: term(`"seed": 7, "days": 12`, [geo], [ng]))
    expect seeded.exit_code == 0 and seeded == run_command("- --seed 7", input: lossy)
    expect seeded != run_command("-", input: lossy)
  })
}

const example: [u8] = embed "../examples/term.json"

test "the README's example gives what the README shows" with scenarios {
  with_tool(() => {
    printed = run_command("-", input: example.utf8_lossy()).stdout
    expect printed.contains("\nNo link. Parcels mailed: 1.\n")
    expect printed.ends_with(
      "Lessons after 75 days: 11 on time, 1 late.\nDrives: 3 at the school, 0 away, 1 overdue.\n"
    )
  })
}
