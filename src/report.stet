// Writes an outcome for people to read.
import printf
import unicode
import ./outcome { Drives, FamilyOutcome, LessonOutcome, Outcome, Verdict }

pub fn render(outcome: Outcome) -> Text {
  var sections = outcome.families.map(family => family_section(family, outcome.days))
  sections.push(lesson_summary(outcome) + drive_summary(outcome.drives))
  sections.join("\n")
}

pub fn timeline(outcome: Outcome) -> Text {
  outcome.events.map(event => printf.replace_control_chars(event.line()) + "\n").join("")
}

fn family_section(family: FamilyOutcome, last_day: Int) -> Text {
  var rows: List<List<Text>> = [
    ["lesson", "starts", "rev", "published", "usable", "pieces", "by link", "by mail", "result"],
  ]
  for lesson in family.lessons { rows.append(lesson_rows(lesson, last_day)) }

  name = printf.replace_control_chars(family.name)
  lessons =
    unicode.format_table(rows, [:left, :right, :right, :right, :right, :right, :right, :right])
  "{name}\n{lessons}{link_line(family)} Parcels mailed: {family.parcels_mailed}.\n"
}

// Returns a row for each revision. The first also has what's true of the whole lesson.
fn lesson_rows(lesson: LessonOutcome, last_day: Int) -> List<List<Text>> {
  starts = "{lesson.unit_starts}"
  verdict = describe(lesson.verdict(last_day))
  var rows: List<List<Text>> = lesson.revisions.map(revision => [
    "",
    "",
    "{revision.number}",
    "{revision.published}",
    if revision.usable is some(day) { "{day}" } else { "-" },
    if revision.changed is some(changed) {
      "{changed} of {revision.pieces}"
    } else {
      "{revision.pieces}"
    },
    "{revision.by_link}",
    "{revision.by_mail}",
  ])
  if rows.is_empty() { rows.push(["", "", "-", "-", "-", "-", "-", "-"]) }

  rows[0][0] = lesson.title
  rows[0][1] = starts
  rows[0].push(verdict)
  rows
}

fn describe(verdict: Verdict) -> Text {
  match verdict {
    :on_time => "on time"
    :outdated => "on time, in an old revision"
    :late(days) => "{days.with_noun("day", "days")} late"
    :missed => "never usable"
    :not_due => "not due yet"
  }
}

fn link_line(family: FamilyOutcome) -> Text {
  if family.link_cap == 0 { return "No link." }

  used = family.link_bytes_by_period.map(bytes => printf.format_size(bytes, :decimal)).join(", ")
  "Link use by period: {used} (cap {printf.format_size(family.link_cap, :decimal)})."
}

fn drive_summary(drives: Drives) -> Text {
  places = "{drives.at_school} at the school, {drives.away} away, {drives.overdue} overdue"
  replaced = if drives.replaced is some(count) { ", {count} replaced" } else { "" }
  "Drives: {places}{replaced}.\n"
}

fn lesson_summary(outcome: Outcome) -> Text {
  verdicts = outcome.families.flat_map(family => {
    family.lessons.map(lesson => lesson.verdict(outcome.days))
  })

  counts = [
    ("on time", verdicts.count(verdict => verdict is :on_time)),
    ("on time in an old revision", verdicts.count(verdict => verdict is :outdated)),
    ("late", verdicts.count(verdict => verdict is :late(_))),
    ("never usable", verdicts.count(verdict => verdict is :missed)),
    ("not due yet", verdicts.count(verdict => verdict is :not_due)),
  ]

  parts = counts.filter(((_, count)) => count > 0).map(((label, count)) => "{count} {label}")
  listed = if parts.is_empty() { "none" } else { parts.join(", ") }
  "Lessons after {outcome.days.with_noun("day", "days")}: {listed}.\n"
}
