import ./samples {
  days_of, household, is_mailing, link, mailings, replacing_after, revised, separate_terms, term,
  unit,
}
import ./scenario { Amount, Holdup, Household, Link, Mail, ParcelNumber, Scenario, Span, no_link }

// For each of a family's lessons, returns the day on which each revision became usable, or 0.
fn usable_days(outcome: Outcome, family: Int = 0) -> List<List<Int>> {
  outcome.families[family].lessons.map(lesson => lesson.revisions.map(each => each.usable else 0))
}

test "a link brings lessons in the order of their units, at its speed" {
  outcome = run(term([unit(20, 30), unit(10, 25)], [household(link(10))]))
  expect usable_days(outcome) == [[6], [3]]
}

test "the link saves the lesson that it can, and then goes back for the one that it couldn't" {
  outcome = run(term([unit(5, 50), unit(6, 50)], [household(link(10))]))
  expect usable_days(outcome) == [[10], [5]]
}

test "a spent cap stops the link until the next period" {
  outcome = run(term([unit(40, 60)], [household(link(10, cap: 50))]))
  expect usable_days(outcome) == [[31]]
  expect outcome.families[0].link_bytes_by_period.map(bytes => bytes / 1_000_000) == [50, 10, 0]
}

test "a revision takes the place of one that's still on its way" {
  outcome = run(term([unit(20, 30, [revised(3, 20), revised(9, 10)])], [household(link(10))]))
  expect usable_days(outcome) == [[0, 4, 9]]
}

// For the first family, returns how many pieces of each revision came by link and by mail.
fn routes(outcome: Outcome) -> List<(Int, Int)> {
  outcome.families[0].lessons.flat_map(lesson => {
    lesson.revisions.map(each => (each.by_link, each.by_mail))
  })
}

test "the link brings the first unit while a drive brings the rest" {
  outcome = run(term([unit(6, 40), unit(20, 500)], [household(link(10))], drives: 1))
  expect usable_days(outcome) == [[4], [11]]
  expect routes(outcome) == [(40, 0), (0, 500)]
  expect outcome.drives == Drives { at_school: 1, away: 0, overdue: 0 }
}

test "a lesson that's too large for either route is divided between them" {
  outcome = run(term([unit(15, 200)], [household(link(10))], drives: 1, drive_size: 120))
  expect usable_days(outcome) == [[11]]
  expect routes(outcome) == [(80, 120)]
}

test "no drive is mailed when the link will easily do" {
  outcome = run(term([unit(30, 100)], [household(link(10))], drives: 1))
  expect usable_days(outcome) == [[10]] and outcome.families[0].parcels_mailed == 0
}

test "one drive serves two families without links, one after the other" {
  outcome = run(term([unit(40, 100)], [household(no_link), household(no_link)], drives: 1))
  expect usable_days(outcome, 0) == [[11]] and usable_days(outcome, 1) == [[31]]
  expect outcome.families.map(family => family.parcels_mailed) == [1, 1]
}

test "a revision goes by link, and the drive that follows it doesn't replace it" {
  outcome = run(term([unit(20, 500, [revised(3, 20)])], [household(link(10))], drives: 2))
  expect usable_days(outcome) == [[0, 4]]
  expect routes(outcome) == [(0, 0), (20, 0)]
}

test "a lost parcel's early lesson is rescued by link, and its later one mailed again" {
  family = household(link(10), Mail { days: 10, lost: [1] })
  outcome = run(term([unit(12, 50), unit(22, 80), unit(40, 500)], [family], drives: 2))
  expect usable_days(outcome) == [[5], [21], [24]]
  expect routes(outcome) == [(50, 0), (80, 0), (0, 500)]
  expect outcome.drives == Drives { at_school: 1, away: 0, overdue: 1 }
}

test "a parcel that was given up for lost turns up, changes nothing, and its drive comes back" {
  family = household(no_link, Mail { days: 10, delayed: [Holdup { parcel: 1, days: 50 }] })
  outcome = run(term([unit(50, 100, [revised(20, 100)])], [family], drives: 2))
  expect usable_days(outcome) == [[0, 30]]
  expect outcome.drives == Drives { at_school: 2, away: 0, overdue: 0 }
}

test "a drive that's lost on its way back is only sent again if the school can't hear the family" {
  mail = Mail { days: 10, lost_returning: [1] }
  outcome =
    run(term([unit(20, 500)], [household(link(1), mail), household(no_link, mail)], drives: 3))
  expect outcome.families.map(family => family.parcels_mailed) == [1, 2]
  expect outcome.drives == Drives { at_school: 1, away: 0, overdue: 2 }
}

test "an outage costs none of the cap's pieces, and a long one brings a drive" {
  family = household(Link { ..link(10), outages: [Span { from: 3, to: 60 }] })
  outcome = run(term([unit(30, 100)], [family], drives: 1))
  expect usable_days(outcome) == [[17]] and routes(outcome) == [(20, 80)]
  expect outcome.families[0].link_bytes_by_period[0] / 1_000_000 == 20
}

test "a lossy link sends pieces again, and pays for them again" {
  outcome = run(term([unit(30, 100)], [household(Link { ..link(10), loss_percent: 30 })]))
  expect routes(outcome) == [(100, 0)]
  expect outcome.families[0].link_bytes_by_period.sum() > 110_000_000
}

test "a crash partway through a drive opens nothing, and the drive is copied again" {
  family = Household { ..household(no_link), crashes: [Span { from: 11, to: 13 }] }
  outcome = run(term([unit(30, 100)], [family], drives: 2))
  expect usable_days(outcome) == [[14]] and routes(outcome) == [(0, 100)]
  expect outcome.families[0].parcels_mailed == 1 and outcome.drives.at_school == 2
}

test "pieces that a crash kept from being saved are sent again" {
  family = Household { ..household(link(10)), crashes: [Span { from: 2, to: 4 }] }
  outcome = run(term([unit(30, 20)], [family]))
  expect usable_days(outcome) == [[5]]
  expect outcome.families[0].link_bytes_by_period[0] > 20_000_000
}

test "a school that crashes remembers what it has spent" {
  crashing = Scenario {
    ..term([unit(30, 20, [revised(4, 30)])], [household(link(10, cap: 40))]),
    school_crashes: [Span { from: 3, to: 9 }],
  }

  outcome = run(crashing)
  expect usable_days(outcome) == [[2, 31]]
  expect outcome.families[0].link_bytes_by_period.map(bytes => bytes / 1_000_000) == [40, 10, 0]
}

test "a school that was down doesn't take its own silence for a dead link" {
  family = household(Link { ..link(10), outages: [Span { from: 20, to: 21 }] })
  crashing = Scenario {
    ..term([unit(60, 50)], [family], drives: 1),
    school_crashes: [Span { from: 1, to: 19 }],
  }

  expect run(crashing).families[0].parcels_mailed == 0
}

test "an early lesson that the link can easily bring doesn't depend on a parcel" {
  family = household(link(10), Mail { days: 10, lost: [1] })
  outcome = run(term([unit(15, 50), unit(40, 500)], [family], drives: 2))
  expect usable_days(outcome) == [[5], [24]]
}

test "the mail's loss_percent and extra_days reach a family's drives" {
  lossy = household(no_link, Mail { days: 10, loss_percent: 100 })
  outcome = run(term([unit(30, 100)], [lossy], drives: 2))
  expect usable_days(outcome) == [[0]] and outcome.drives.overdue == 2

  slow = household(no_link, Mail { days: 10, extra_days: 2 })
  outcome_of_many = run(term([unit(30, 100)], List.filled(30, slow), drives: 30))
  expect Set.of(List.filled_by(30, family => usable_days(outcome_of_many, family)[0][0]))
    == Set.of([11, 12, 13])
}

fn with_school_crash(take scenario: Scenario, from: Int, to: Int) -> Scenario {
  scenario.school_crashes.push(Span { from, to })
  scenario
}

test "a school mails nothing on the day that it crashes, or until it restarts" {
  last_day = each(1, 4)
  scenario = term([unit(30, 100)], [household(no_link)], drives: 1)
  outcome = run(with_school_crash(scenario, 1, last_day))
  expect days_of(outcome, is_mailing) == [last_day + 1]
  expect usable_days(outcome) == [[last_day + 11]]
}

test "a school sends part of a day's pieces as it crashes, and none while it's off" {
  outcome = run(with_school_crash(term([unit(30, 4000)], [household(link(1000))]), 2, 5))
  sent = outcome.events.filter_map(event => {
    if event.what is :link_sent(transfer) { some((event.day, transfer.pieces)) } else { none }
  })

  expect sent.map(((day, _)) => day) == [1, 2, 6, 7, 8]
  expect sent[0].1 == 1000 and sent[1].1 < 1000
}

test "a school that's off doesn't hear the check-ins that would show a parcel to be missing" {
  // The parcel is due by day 14. The link works while the school is off, and then never again.
  family = household(
    Link { ..link(1), outages: [Span { from: 17, to: 90 }] },
    Mail { days: 10, lost: [1] },
  )
  outcome = run(with_school_crash(term([unit(60, 500)], [family], drives: 2), 13, 16))
  expect days_of(outcome, is_mailing) == [1, 27]
}

test "a drive that comes back while the school is off waits for it" {
  scenario = term([unit(60, 100)], [household(no_link)], drives: 1)
  outcome = run(with_school_crash(scenario, 20, 23))
  expect outcome.events
      .filter(event => event.family is none or event.what is :returned(_))
      .map(event => event.line())
    == [
      "day 20: school: crashes",
      "day 24: school: restarts",
      "day 24: Ng: drive 1 is back at the school",
    ]
}

test "a link that falls behind on a lesson still brings the part that isn't on the drive" {
  // The drive has 40 of the first lesson's 70 pieces. After the outage, the link has time for 60.
  family = household(Link { ..link(10), outages: [Span { from: 1, to: 9 }] }, Mail { days: 13 })
  units = [unit(16, 70), unit(35, 90), unit(39, 500)]
  outcome = run(Scenario { ..term(units, [family], drives: 1, drive_size: 540), grace_days: 0 })
  expect usable_days(outcome) == [[14], [21], [14]]
  expect routes(outcome) == [(30, 40), (90, 0), (0, 500)]
}

test "lessons for the same day go in the order published, even if the school was off then" {
  scenario = term([unit(30, 10, published: 4), unit(30, 10, published: 3)], [household(link(10))])
  expect usable_days(run(scenario)) == [[4], [3]]
  expect usable_days(run(with_school_crash(scenario, 1, 5))) == [[7], [6]]
}

test "every check-in is billed at its size, whether or not anyone hears it" {
  // 32 bytes each, and then 8 for the lesson, and 2 more while its 15 pieces are still arriving.
  scenario = Scenario { ..term([unit(30, 15)], [household(link(10))]), days: 5 }
  expect run(with_school_crash(scenario, 4, 5)).families[0].link_bytes_by_period
    == [15_000_000 + 32 + 42 + 3 * 40]
}

test "a cap can be used to its last byte, with check-ins paid for the largest revision" {
  // Thirty check-ins of 32 + 8 + 100 bytes are set aside, which leaves just two pieces.
  spare = each(0, -1)
  terms = Link { ..link(10), cap: Amount { bytes: 2_000_000 + 30 * 140 + spare } }
  scenario = Scenario { ..term([unit(9, 2, [revised(40, 800)])], [household(terms)]), days: 30 }
  expect routes(run(scenario)) == [(2 + spare, 0)]

  only_check_ins = household(Link { ..link(10), cap: Amount { bytes: 64 } })
  expect run(term([unit(9, 2)], [only_check_ins])).families[0].link_bytes_by_period == [64, 64, 64]
}

test "a returned drive shows another to be missing only if it was copied on that one's last day" {
  (held_up, noticed) = each((0, 23), (1, 22))
  mail = Mail { days: 10, lost: [1], delayed: [Holdup { parcel: 2, days: held_up }] }
  scenario = term([unit(60, 100)], [household(no_link, mail)], drives: 2, drive_size: 50)
  expect days_of(run(Scenario { ..scenario, grace_days: 1 }), is_mailing) == [1, 1, noticed]
}

test "a school listens for five days before it turns to the mail, however long it was off" {
  // It listens on day 1, as it crashes, and then from day 10.
  family = household(Link { ..link(10), outages: [Span { from: 1, to: 90 }] })
  outcome = run(with_school_crash(term([unit(60, 50)], [family], drives: 1), 1, 9))
  expect days_of(outcome, is_mailing) == [13]
}

test "a school takes in its post on the day that it crashes" {
  scenario = Scenario { ..term([unit(60, 100)], [household(no_link)], drives: 1), days: 21 }
  expect run(with_school_crash(scenario, 21, 23)).drives.at_school == 1
}

test "a drive is overdue from the day that it should have been back" {
  (days, overdue) = each((26, 0), (27, 1))
  family = household(no_link, Mail { days: 10, lost: [1] })
  outcome = run(Scenario { ..term([unit(60, 100)], [family], drives: 1), days })
  expect outcome.drives == Drives { at_school: 0, away: 1 - overdue, overdue }
}

test "a revision that's published on the last day is reported" {
  scenario = Scenario { ..term([unit(9, 5, [revised(4, 5)])], [household(link(10))]), days: 4 }
  expect usable_days(run(scenario)) == [[1, 4]]
}

test "a drive is mailed when a late lesson would wait on the link behind a distant one" {
  // The drive takes the distant lesson, which frees the link for the late one.
  outcome = run(term([unit(5, 60), unit(200, 900)], [household(link(10))], drives: 1))
  expect usable_days(outcome) == [[6], [11]]
}

test "a drive is mailed when a late lesson would wait for the link's reserve" {
  units = [unit(60, 500), unit(61, 250, published: 3), unit(2, 100, published: 4)]
  outcome = run(term(units, [household(link(250, cap: 1000), Mail { days: 5 })], drives: 1))
  expect usable_days(outcome) == [[2], [3], [9]]
}

test "a drive is mailed in time when a rescue will use up the cap" {
  // The first drive is full of the first lesson, and will come a day too late for it.
  family = household(link(20, cap: 200))
  outcome = run(term([unit(11, 200), unit(20, 20)], [family], drives: 2, drive_size: 200))
  expect usable_days(outcome) == [[10], [11]]
}

test "a school that crashes still knows that a link is dead" {
  family = household(Link { ..link(10), outages: [Span { from: 1, to: 90 }] }, Mail { days: 12 })
  scenario = term([unit(47, 20, published: 31)], [family], drives: 1)
  expect usable_days(run(with_school_crash(scenario, 30, 30))) == [[43]]
}

test "a school that keeps crashing still turns to the mail" {
  family = household(Link { ..link(10), outages: [Span { from: 1, to: 90 }] })
  var scenario = term([unit(46, 50)], [family], drives: 1)
  for day in 4..90 by 5 { scenario = with_school_crash(scenario, day, day) }
  expect usable_days(run(scenario)) == [[15]]
}

// On day 1 a drive leaves with the first and last lessons, and the link begins to back up the
// first. The second is published on day 3, too late for the drive.
fn term_with_backup(second_size: Int, take lost: List<ParcelNumber> = []) -> Scenario {
  units = [unit(20, 90), unit(21, second_size, published: 3), unit(39, 1500)]
  family = household(link(10), Mail { days: 14, lost })
  Scenario { ..term(units, [family], drives: 1, drive_size: 5000), days: 40 }
}

test "a backup gives way to a lesson that only the link can save" {
  outcome = run(term_with_backup(150))
  expect usable_days(outcome) == [[15], [17], [15]]
  expect routes(outcome) == [(20, 70), (150, 0), (0, 1500)]
}

test "a lesson whose backup gave way is late if its parcel is lost" {
  outcome = run(term_with_backup(150, lost: [1]))
  expect usable_days(outcome) == [[24], [17], [0]]
  expect routes(outcome) == [(90, 0), (150, 0), (160, 0)]
}

test "a backup goes first if that leaves just enough room for the next lesson" {
  outcome = run(term_with_backup(110, lost: [1]))
  expect usable_days(outcome) == [[9], [20], [0]]
  expect routes(outcome) == [(90, 0), (110, 0), (200, 0)]
}

test "the link finishes a revision that's nearly there, if it can't save the newest" {
  outcome = run(term([unit(11, 100, [revised(10, 100)])], [household(link(10))]))
  expect usable_days(outcome) == [[10, 20]]
  expect outcome.families[0].lessons[0].verdict(90) is :outdated
}

test "the link drops an older revision if it can save the newest" {
  outcome = run(term([unit(11, 100, [revised(8, 30)])], [household(link(10))]))
  expect usable_days(outcome) == [[0, 10]] and routes(outcome) == [(70, 0), (30, 0)]
}

test "the link drops an older revision that would be late too" {
  outcome = run(term([unit(10, 100, [revised(8, 100)])], [household(link(10))]))
  expect usable_days(outcome) == [[0, 17]] and routes(outcome) == [(70, 0), (100, 0)]
}

test "an older revision keeps its lesson's place, even if a later lesson is then late" {
  units = [unit(11, 95, [revised(8, 100)]), unit(13, 40, published: 8)]
  expect usable_days(run(term(units, [household(link(10))]))) == [[10, 20], [24]]
}

test "a drive takes the newest revision, while the link finishes the older one and then waits" {
  family = household(link(10), Mail { days: 5 })
  scenario = term([unit(9, 45, [revised(5, 400)])], [family], drives: 1, drive_size: 5000)
  outcome = run(Scenario { ..scenario, grace_days: 5 })
  expect usable_days(outcome) == [[5, 10]] and routes(outcome) == [(45, 0), (0, 400)]
  expect outcome.families[0].parcels_mailed == 1
}

test "an older revision is finished even if a still older one is open" {
  outcome = run(term([unit(8, 10, [revised(2, 50), revised(5, 100)])], [household(link(10))]))
  expect usable_days(outcome) == [[1, 6, 16]]
}

test "the revision that's finished needn't be the one just before the newest" {
  outcome = run(term([unit(8, 50, [revised(3, 100), revised(4, 90)])], [household(link(10))]))
  expect usable_days(outcome) == [[5, 0, 14]]
}

test "an older revision isn't taken up again once the family has a piece of a newer one" {
  // After the outage there's time for the first revision's last 10 pieces, and no more.
  family = household(Link { ..link(10), outages: [Span { from: 6, to: 9 }] })
  outcome = run(term([unit(11, 50, [revised(5, 60)])], [family]))
  expect usable_days(outcome) == [[0, 14]] and routes(outcome) == [(40, 0), (60, 0)]
}

fn by_post(days: Int, take lost: List<ParcelNumber> = []) -> Household {
  household(no_link, Mail { days, lost })
}

test "a distant family gets the drive before a near one whose units start later" {
  near_units = [1, 11, 21, 31, 41, 51].map(day => unit(day + 11, 100, published: day))
  outcome =
    run(separate_terms([(by_post(14), [unit(20, 100, published: 2)]), (by_post(5), near_units)]))
  expect mailings(outcome) == [(1, 1), (11, 0), (39, 1), (49, 1), (59, 1)]
  expect usable_days(outcome, 0) == [[25]]
  expect usable_days(outcome, 1) == [[6], [44], [44], [44], [54], [64]]
}

test "of two families that a drive is too late for, the one with the earlier unit gets it" {
  outcome = run(separate_terms([(by_post(10), [unit(9, 100)]), (by_post(10), [unit(5, 100)])]))
  expect mailings(outcome) == [(1, 1), (21, 0)]
  expect usable_days(outcome, 0) == [[31]] and usable_days(outcome, 1) == [[11]]
}

test "between units that start together, a drive goes to the family that it reaches sooner" {
  outcome = run(separate_terms([(by_post(14), [unit(10, 100)]), (by_post(5), [unit(10, 100)])]))
  expect mailings(outcome) == [(1, 1), (11, 0)]
  expect usable_days(outcome, 0) == [[25]] and usable_days(outcome, 1) == [[6]]
}

test "families that a drive would reach on time for the same day take turns, near or far" {
  scenario = separate_terms([(by_post(10), [unit(30, 200)]), (by_post(5), [unit(30, 200)])], 2, 100)
  outcome = run(scenario)
  expect mailings(outcome) == [(1, 0), (1, 1), (11, 1), (21, 0)]
  expect usable_days(outcome, 0) == [[31]] and usable_days(outcome, 1) == [[16]]
}

test "an early lesson that the link will bring doesn't win its family a drive" {
  linked = household(link(10), Mail { days: 5 })
  outcome =
    run(separate_terms([(linked, [unit(10, 20), unit(40, 900)]), (by_post(10), [unit(30, 100)])]))
  expect mailings(outcome) == [(1, 1), (21, 0)]
  expect usable_days(outcome, 0) == [[2], [26]] and usable_days(outcome, 1) == [[11]]
  expect routes(outcome) == [(20, 0), (180, 720)]
}

test "a lesson whose parcel went missing still counts from its unit's start" {
  scenario = separate_terms(
    [(by_post(10, lost: [1]), [unit(15, 100)]), (by_post(3), [unit(36, 100, published: 27)])],
    drives: 2,
  )
  outcome = run(scenario)
  expect mailings(outcome) == [(1, 0), (27, 0), (47, 1)]
  expect usable_days(outcome, 0) == [[37]] and usable_days(outcome, 1) == [[50]]
}

// The second family's lesson is revised on day 21, when the drive is back from bringing it.
fn term_with_late_revision(first_size: Int) -> Scenario {
  near = (by_post(5), [unit(30, 100, published: 21)])
  far = (by_post(10), [unit(15, first_size, [revised(21, 100)])])
  separate_terms([near, far], drive_size: 100)
}

test "an update waits for a drive behind a later unit" {
  outcome = run(term_with_late_revision(100))
  expect mailings(outcome) == [(1, 1), (21, 0), (31, 1)]
  expect usable_days(outcome, 0) == [[26]] and usable_days(outcome, 1) == [[11, 41]]
}

test "a lesson that's revised late, before it's whole, still counts from its unit's start" {
  outcome = run(term_with_late_revision(101))
  expect mailings(outcome) == [(1, 1), (21, 1), (41, 0)]
  expect usable_days(outcome, 0) == [[46]] and usable_days(outcome, 1) == [[0, 31]]
}

test "a revision from before its unit is no update, even if the school was off until the unit began" {
  scenario = separate_terms([
    (by_post(5), [unit(30, 100, published: 21)]),
    (by_post(10), [unit(22, 100, [revised(21, 100)])]),
  ])
  expect mailings(run(with_school_crash(scenario, 20, 22))) == [(1, 1), (23, 1), (43, 0)]
}

test "an old drive that turns up while the new one is at the school doesn't add to the pool" {
  family = household(no_link, Mail { days: 10, delayed: [Holdup { parcel: 1, days: 50 }] })
  outcome = run(replacing_after(0, term([unit(50, 100)], [family], drives: 1)))
  expect days_of(outcome, is_mailing) == [1, 27]
  expect outcome.events.last()?.day == 71 and outcome.events.last()?.what == :retired(Drive(0))
  expect outcome.drives == Drives { at_school: 1, away: 0, overdue: 0, replaced: 1 }
}

test "a drive that came back during a crash isn't replaced, though its time ran out first" {
  // Its time is up on day 27, and it comes back on day 29.
  family = household(no_link, Mail { days: 10, delayed: [Holdup { parcel: 1, days: 8 }] })
  scenario = replacing_after(0, term([unit(50, 100)], [family], drives: 1))
  (restarts, replaced) = each((28, 1), (29, 0), (35, 0))
  expect run(with_school_crash(scenario, 27, restarts - 1)).drives.replaced == replaced
}
