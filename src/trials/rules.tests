// Runs generated terms, with every kind of fault, and checks the rules on what comes out.
import ../events { Drive, Event, Happening }
import ../outcome { Outcome }
import ../samples { pieces, replacing_after }
import ../scenario { Holdup, Mail }
import ../simulation
import ./sketches { Few, Sketch, Wait, build, family_of, first_day_up, is_down, is_off }

test "whatever fails, a link keeps to its cap and its speed" (sketch: Sketch) {
  outcome = simulation.run(build(sketch))
  for at, family in outcome.families {
    terms = sketch.families[at]
    expect family.link_bytes_by_period.all(bytes => bytes <= pieces(terms.cap).bytes)

    var by_day = Map<Int, Int>()
    for event in outcome.events {
      if event.family == family.name and event.what is :link_sent(sent) {
        by_day.get_or_insert(event.day, 0) += sent.pieces
      }
    }

    expect by_day.all((_, count) => count <= terms.per_day)
    expect by_day.values().sum() * 1_000_000 <= family.link_bytes_by_period.sum()
  }
}

test "whatever fails, lessons open whole, and never go back" (sketch: Sketch) {
  for family in simulation.run(build(sketch)).families {
    for lesson in family.lessons {
      expect lesson.revisions.filter_map(revision => revision.usable).is_sorted()
      for at, revision in lesson.revisions {
        counted = revision.by_link + revision.by_mail
        own = revision.changed else revision.pieces
        expect counted <= own and (revision.usable is none or counted == own)

        // With all its own pieces, it can only lack kept ones, or be passed over for a correction.
        if counted == own and revision.usable is none {
          expect (revision.changed is not none and lesson.revisions[at - 1].usable is none)
            or (lesson.revisions.get(at + 1)?.changed is not none
              and lesson.revisions[at + 1..].any(later => later.usable is not none))
        }

        expect revision.usable is none or revision.usable is some(day) and day >= revision.published
      }
    }
  }
}

test "whatever fails, an older revision goes only before its unit, and never after a newer one" (
  sketch: Sketch,
) {
  var scenario = build(sketch)
  for at, edit each_unit in scenario.courses[0].units { each_unit.name = "{at}" }

  outcome = simulation.run(scenario)
  for family in outcome.families {
    for lesson in family.lessons {
      var last_sent = 0, newest_received = 0
      for event in outcome.events {
        :link_sent(sent) = event.what else continue
        if event.family != family.name or sent.lesson != lesson.title { continue }

        expect event.day > last_sent and sent.revision >= newest_received
        if sent.revision < lesson.revisions.count(each => each.published <= event.day) {
          expect event.day < lesson.unit_starts
        }

        last_sent = event.day
        if sent.arrived > 0 and not is_down(family_of(sketch, event).crash, event.day) {
          newest_received = sent.revision
        }
      }
    }
  }
}

test "whatever fails, a drive is in one place, and is never empty or overfull" (sketch: Sketch) {
  outcome = simulation.run(build(sketch))

  // `traveling` has the family and number of each drive that could still come back, old or new.
  var away = Set<Int>(), traveling = List<(Text?, Int)>()
  for event in outcome.events {
    if event.what is :lost(ended) | :returned(ended) | :retired(ended) {
      _ = traveling.remove(traveling.find((event.family, ended.drive)) else panic("it was mailed"))
    }

    match event.what {
      :mailed(parcel) => {
        expect 1 <= parcel.drive <= sketch.drives and 1 <= parcel.pieces <= sketch.drive_size
        expect away.add(parcel.drive)
        traveling.push((event.family, parcel.drive))
      }
      :returned(freed) | :replaced(freed) => {
        expect away.has(freed.drive)
        away.retain(drive => drive != freed.drive)
      }
      :retired(_) => expect sketch.replace_after is not none
      else => {}
    }
  }

  expect outcome.drives.at_school == sketch.drives - away.size
}

test "whatever fails, a node that's off does nothing, and one that's crashing mails nothing" (
  sketch: Sketch,
) {
  for event in simulation.run(build(sketch)).events {
    if event.family is none { continue }
    family = family_of(sketch, event)
    match event.what {
      :mailed(_) | :missed(_) | :replaced(_) => expect not is_down(sketch.school_crash, event.day)
      :returned(_) | :retired(_) => expect not is_off(sketch.school_crash, event.day)
      :copied(_) => expect not is_down(family.crash, event.day)
      :opened(_) => expect not is_off(family.crash, event.day)
      :link_sent(_) => {
        expect not is_off(sketch.school_crash, event.day) and not is_off(family.crash, event.day)
        expect not is_down(family.outage, event.day)
      }
      :lost(_) | :crashed | :restarted => {}
    }
  }
}

fn has_newest_of_everything(outcome: Outcome, family: Int) -> Bool {
  outcome.families[family].lessons.all(lesson => lesson.revisions.last()?.usable is not none)
}

test "a family with a working link gets everything in the end, even if every drive is lost" (
  sketch: Sketch,
) {
  var scenario = build(sketch)
  scenario.days = 1500
  scenario.families[0].link.per_day.bytes += pieces(2).bytes
  scenario.families[0].link.cap.bytes += pieces(10).bytes
  expect has_newest_of_everything(simulation.run(scenario), 0)
}

test "every family gets everything in the end while there's a drive left" (sketch: Sketch) {
  var scenario = build(sketch)
  scenario.days = 3000
  scenario.drives.count += 4
  scenario.drives.size.bytes += pieces(20).bytes
  for edit family in scenario.families {
    family.mail.loss_percent = 0
    family.mail.lost = [2]
  }

  outcome = simulation.run(scenario)
  expect [0, 1, 2].all(family => has_newest_of_everything(outcome, family))
}

test "whatever fails, a parcel is given up between its last allowed day and twice that" (
  sketch: Sketch,
) {
  var mailed_on = Map<Int, Int>()
  for event in simulation.run(build(sketch)).events {
    if event.what is :mailed(parcel) { mailed_on[parcel.drive] = event.day }
    :missed(missed) = event.what else continue
    allowed = family_of(sketch, event).mail_days + sketch.grace_days
    mailed = mailed_on[missed.drive]
    expect mailed + allowed <= event.day <= first_day_up(sketch.school_crash, mailed + 2 * allowed)
  }
}

test "whatever fails, a drive is replaced just when its time is up and the school is running" (
  sketch: Sketch,
) {
  outcome = simulation.run(build(sketch))

  // Each parcel's drive is replaced on a day that follows from its mailing, unless it's back first.
  var expected = List<(Int, Int, Text?)>()
  for at, event in outcome.events {
    :mailed(parcel) = event.what else continue
    wait = sketch.replace_after else continue
    overdue = event.day + 2 * family_of(sketch, event).mail_days + 2 * sketch.grace_days
    day = first_day_up(sketch.school_crash, overdue + wait)
    is_back = outcome.events[at..].any(later => {
      later.day <= day and later.what is :returned(back) and back.drive == parcel.drive
    })

    if day <= outcome.days and not is_back { expected.push((day, parcel.drive, event.family)) }
  }

  replaced = outcome.events.filter_map(event => {
    if event.what is :replaced(it) { some((event.day, it.drive, event.family)) } else { none }
  })

  expect replaced == expected.sorted_by(((day, drive, _)) => (day, drive))
  expect outcome.drives.replaced == sketch.replace_after.map(_ => expected.size)
}

test "each day the school gives up on parcels, then replaces drives, then mails" (sketch: Sketch) {
  steps = simulation.run(build(sketch)).events.filter_map(event => {
    match event.what {
      :missed(_) => some((event.day, 1))
      :replaced(_) => some((event.day, 2))
      :mailed(_) => some((event.day, 3))
      else => none
    }
  })

  expect steps.is_sorted()
}

test "when old drives turn up, each is retired just if it was replaced first" (
  sketch: Sketch,
  wait: Few,
  holdups: [Wait; 6],
) {
  // With nothing left to chance, the day on which each parcel's own drive is back can be worked
  // out.
  var scenario = replacing_after(wait, build(sketch))
  for edit family in scenario.families {
    delayed = List.filled_by(holdups.size, at => Holdup { parcel: at + 1, days: 2 * holdups[at] })
    family.mail = Mail { days: family.mail.days, delayed }
  }

  outcome = simulation.run(scenario)
  var expected = List<Event>()
  for event in outcome.events {
    :mailed(parcel) = event.what else continue
    family = family_of(sketch, event)
    held_up = 2 * (holdups.get(parcel.parcel - 1) else 0)
    var day = first_day_up(family.crash, event.day + family.mail_days + held_up) + family.mail_days
    while is_off(sketch.school_crash, day) { day += 1 }

    overdue = event.day + 2 * (family.mail_days + sketch.grace_days)
    is_in_time = day <= first_day_up(sketch.school_crash, overdue + wait)
    drive = Drive { drive: parcel.drive }
    what: Happening = if is_in_time { :returned(drive) } else { :retired(drive) }
    if day <= outcome.days { expected.push(Event { day, family: event.family, what }) }
  }

  arrivals = outcome.events.filter(event => event.what is :returned(_) | :retired(_))
  expect arrivals.map(event => event.line()).sorted()
    == expected.map(event => event.line()).sorted()
}

test "with drives being replaced, every family gets everything in the end" (
  sketch: Sketch,
  wait: Wait,
) {
  var scenario = replacing_after(wait, build(sketch))
  scenario.days = 3000
  scenario.drives.count += 1
  scenario.drives.size.bytes += pieces(60).bytes
  for edit family in scenario.families {
    family.mail.loss_percent = 0
    family.mail.lost = [1, 2, 4]
  }

  outcome = simulation.run(scenario)
  expect [0, 1, 2].all(family => has_newest_of_everything(outcome, family))
}
