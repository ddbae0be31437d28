// These tests run the real main on a simulated machine, and check its options and exit codes. Those
// in stories/ run it on one subject each.
import server/scenarios { CommandResult, run_command }
import ./stories/terms { course, family, lesson, term, unit }

pub fn with_tool(files: [(Str, [u8])] = [], scene: fn()) {
  scenarios.run(main, autostart: false, files: files, scene)
}

// Runs the tool with the scenario as its standard input, and checks all that it prints.
pub fn expect_output(arguments: Str, scenario: Str, expected: Str) {
  with_tool(() => {
    expect run_command(arguments, input: scenario) == CommandResult { stdout: expected }
  })
}

const geo: Text = course("geo", [
  unit("rivers", 5, [
    lesson("maps", "20MB", `"revised": [{"day": 4, "size": "30MB"}]`),
    lesson("film", "50MB"),
  ]),
  unit("coasts", 20, [lesson("tides", "1", `"published": 15`)]),
])

const link = `"link": {"per_day": "10MB", "cap": "1GB"}`

test "the report says when each revision of each lesson became usable" with scenarios {
  scenario = term(`"days": 12`, [geo], [family("Ng", ["geo"], link)])
  expected = """
    Ng
    lesson            starts  rev  published  usable  pieces  by link  by mail  result
    geo/rivers/maps        5    1          1       2      20       20        0  on time, in an old revision
                                2          4       6      30       30        0
    geo/rivers/film        5    1          1      10      50       50        0  6 days late
    geo/coasts/tides      20    -          -       -       -        -        -  not due yet
    Link use by period: 100.0 MB (cap 1.0 GB). Parcels mailed: 0.

    Lessons after 12 days: 1 on time in an old revision, 1 late, 1 not due yet.
    Drives: 0 at the school, 0 away, 0 overdue.

    """
  with_tool([("term.json", scenario)], () => {
    expect run_command("term.json") == CommandResult { stdout: expected }
    expect run_command("-", input: scenario) == CommandResult { stdout: expected }
  })
}

test "--json prints the whole outcome on one line" with scenarios {
  settings = `
    "days": 27,
    "drives": {"count": 1, "size": "5GB", "replace_after": 0},
    "school_crashes": [{"from": 23, "to": 24}]
    `
  routes = `
    "link": {"per_day": "10MB", "cap": "10GB"},
    "mail": {"days": 2, "lost": [2], "delayed": [{"parcel": 1, "days": 14}]}
    `
  film = lesson("film", "900MB", `"revised": [{"day": 3, "changed": "5MB"}]`)
  scenario =
    term(settings, [course("art", [unit("a", 25, [film])])], [family("Hill", ["art"], routes)])
  wrapped = `
    {"days":27,"families":[{"name":"Hill","lessons":[
    {"title":"art/a/film","unit_starts":25,"revisions":[
    {"number":1,"published":1,"pieces":900,"by_link":60,"by_mail":840},
    {"number":2,"published":3,"pieces":900,"changed":5,"by_link":5,"by_mail":0,"usable":17}]}],
    "link_cap":10000000000,"link_bytes_by_period":[65002525],"parcels_mailed":2}],
    "drives":{"at_school":1,"away":0,"overdue":0,"replaced":2},"events":[
    {"day":1,"family":"Hill","what":{"type":"mailed","parcel":1,"drive":1,"pieces":900}},
    {"day":3,"family":"Hill",
      "what":{"type":"link_sent","lesson":"art/a/film","revision":2,"pieces":5,"arrived":5}},
    {"day":6,"family":"Hill","what":{"type":"missed","drive":1}},
    {"day":6,"family":"Hill",
      "what":{"type":"link_sent","lesson":"art/a/film","revision":2,"pieces":10,"arrived":10}},
    {"day":7,"family":"Hill",
      "what":{"type":"link_sent","lesson":"art/a/film","revision":2,"pieces":10,"arrived":10}},
    {"day":8,"family":"Hill",
      "what":{"type":"link_sent","lesson":"art/a/film","revision":2,"pieces":10,"arrived":10}},
    {"day":9,"family":"Hill",
      "what":{"type":"link_sent","lesson":"art/a/film","revision":2,"pieces":10,"arrived":10}},
    {"day":10,"family":"Hill",
      "what":{"type":"link_sent","lesson":"art/a/film","revision":2,"pieces":10,"arrived":10}},
    {"day":11,"family":"Hill","what":{"type":"replaced","drive":1}},
    {"day":11,"family":"Hill","what":{"type":"mailed","parcel":2,"drive":1,"pieces":845}},
    {"day":11,"family":"Hill","what":{"type":"lost","drive":1}},
    {"day":16,"family":"Hill","what":{"type":"missed","drive":1}},
    {"day":16,"family":"Hill",
      "what":{"type":"link_sent","lesson":"art/a/film","revision":2,"pieces":10,"arrived":10}},
    {"day":17,"family":"Hill","what":{"type":"opened","lesson":"art/a/film","revision":2}},
    {"day":17,"family":"Hill","what":{"type":"copied","drive":1}},
    {"day":19,"family":"Hill","what":{"type":"retired","drive":1}},
    {"day":21,"family":"Hill","what":{"type":"replaced","drive":1}},
    {"day":23,"what":{"type":"crashed"}},
    {"day":25,"what":{"type":"restarted"}}]}
    `
  expected = wrapped.lines().map(line => line.trim()).join("") + "\n"
  with_tool([("term.json", scenario)], () => {
    expect run_command("term.json --json") == CommandResult { stdout: expected }
  })
}

test "a bad scenario exits with 1, and a missing one with 2" with scenarios {
  with_tool(() => {
    expect run_command("-", input: term(`"days": 12`, [geo], [family("Ng", ["gym"], link)]))
      == CommandResult { exit_code: 1, stderr: "lessons: Ng takes gym, which isn't a course\n" }
    expect run_command("x")
      == CommandResult { exit_code: 2, stderr: "lessons: \"x\": no such file or folder\n" }
  })
}

test "an unknown course beside a known one is named, and so is a missing file" with scenarios {
  art = course("art", [unit("a", 9, [lesson("film", "900MB")])])
  with_tool(() => {
    expect run_command("-", input: term(`"days": 20`, [art], [family("Hill", ["art", "gym"])]))
      == CommandResult { exit_code: 1, stderr: "lessons: Hill takes gym, which isn't a course\n" }
    expect run_command("missing.json") == CommandResult {
      exit_code: 2,
      stderr: "lessons: \"missing.json\": no such file or folder\n",
    }
  })
}

test "a seed repeats its losses, and --seed overrides the scenario's" with scenarios {
  ng = family("Ng", ["geo"], `"link": {"per_day": "10MB", "loss_percent": 40, "cap": "1GB"}`)
  lossy = term(`"days": 12`, [geo], [ng])
  with_tool(() => {
    seeded = run_command("-", input: term(`"seed": 7, "days": 12`, [geo], [ng]))
    expect seeded.exit_code == 0 and seeded == run_command("- --seed 7", input: lossy)
    expect seeded != run_command("-", input: lossy)
  })
}

const readme: [u8] = embed "../README.md"

fn between(text: Str, before: Str, after: Str) -> Str {
  rest = text.cut_text(before).1 else panic("the README has this block")
  rest.cut_text(after).0
}

test "the README's scenario gives the whole report that it shows" with scenarios {
  page = readme.utf8_lossy()
  expect_output("-", between(page, "<<'END'\n", "END\n"), between(page, "```text\n", "```"))
}

const example: [u8] = embed "../examples/term.json"

test "the example term has one late lesson and one overdue drive" with scenarios {
  with_tool(() => {
    printed = run_command("-", input: example.utf8_lossy()).stdout
    expect printed.contains("\nNo link. Parcels mailed: 1.\n")
    expect printed.ends_with(
      "Lessons after 75 days: 11 on time, 1 late.\nDrives: 3 at the school, 0 away, 1 overdue.\n"
    )
  })
}
