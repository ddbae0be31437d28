// Chooses which pieces travel by each route, for one family.
import ./forecast { Forecast }
import ./lessons { Bundle, Day, LessonId, has_each_lesson_once, piece_total }
import ./need {
  Need, are_distinct, is_earliest_first, pieces_due_by, send_every_need, send_every_need_or_older,
}
import ./plan/packing { pack }
import ./plan/rounds {
  Triage, are_parts_of, can_rescue, fit_unbacked, has_fallback, is_hopeless, keep_backups, triage,
}

spec fn can_finish(need: Need, forecast: Forecast) -> Bool {
  room = forecast.pieces_by(need.due)
  need.fits(room) or need.fallback_fits(room)
}

// The link holds a newest revision back while it's finishing an older one, since one piece of it
// would hide the older one from the next inventory.
fn without_outdated(take too_late: List<Need>, outdated: Set<LessonId>) -> List<Need> {
  claim every need in old too_late { outdated.has(need.lesson) or need.is_among(result) }
  claim every need in result {
    need.is_among(old too_late) and not outdated.has(need.lesson)
  }

  claim if are_distinct(old too_late) { are_distinct(result) }
  claim if is_earliest_first(old too_late) { is_earliest_first(result) }

  too_late.retain(need => not outdated.has(need.lesson))
  too_late
}

// Of the lessons that will be late, the link repeats what's in the post only if it can finish
// first.
fn catch_up(too_late: [Need], chosen: [Need], forecast: Forecast) -> List<Need> {
  proved require is_earliest_first(too_late)
  claim is_earliest_first(result)
  claim every need in too_late { need.is_queued(result) }
  claim if are_distinct(too_late) { are_distinct(result) }
  claim every wanted in result {
    any need in too_late { wanted.is_part_of(need) and wanted.due == need.due }
  }

  var queue = List<Need>(), ahead = chosen.sum(need => need.size())
  for at, need in too_late {
    invariant every done in too_late[..at] { done.is_queued(queue) }
    invariant if are_distinct(too_late) {
      are_distinct(queue) and every queued in queue {
        every later in too_late[at..] { queued.lesson != later.lesson }
      }
    }

    invariant every queued in queue {
      every later in too_late[at..] { queued.due <= later.due }
    }

    beats_post = ahead + need.size() <= forecast.pieces_by(need.post_arrives - 1)
    wanted = (if beats_post { some(need) } else { need.unposted() }) else continue
    ahead += wanted.size()
    queue.push(wanted)
  }

  queue
}

// Both bundles are for lessons among these needs, and the first is due no later than the second.
spec fn are_in_order(first: Bundle, second: Bundle, needs: [Need]) -> Bool {
  any early in needs {
    early.lesson == first.lesson
      and any late in needs { late.lesson == second.lesson and early.due <= late.due }
  }
}

// The bundle serves one of the needs, or its older revision if the link can finish that on time.
spec fn is_drawn_from(bundle: Bundle, needs: [Need], forecast: Forecast) -> Bool {
  opaque
  any need in needs {
    need.is_served_by(bundle)
      or need.fallback() is some(older)
        and older.is_served_by(bundle)
        and need.fallback_fits(forecast.pieces_by(need.due))
  }
}

spec fn is_drawn_queue(queue: [Need], needs: [Need], forecast: Forecast) -> Bool {
  every queued in queue {
    any need in needs {
      queued.is_part_of(need)
        or queued.is_fallback_of(need) and need.fallback_fits(forecast.pieces_by(need.due))
    }
  }
}

proof fn queue_is_drawn_from(needs: [Need], chosen: [Need], late: [Need], forecast: Forecast) {
  require every part in chosen {
    part.size() <= forecast.pieces_by(part.due)
      and any need in needs { part.saves(need) or part.is_fallback_of(need) }
  }

  require every wanted in late {
    any need in needs { wanted.is_part_of(need) }
  }

  claim is_drawn_queue(chosen + late, needs, forecast)
}

proof fn queue_has_each_need(needs: [Need], chosen: [Need], unsaved: [Need], late: [Need]) {
  require every need in needs {
    need.is_queued(chosen) or need.is_among(unsaved) or has_fallback(need.lesson, needs, chosen)
  }

  require every need in unsaved { need.is_queued(late) }
  claim every need in needs {
    need.is_queued(chosen + late) or has_fallback(need.lesson, needs, chosen + late)
  }
}

proof fn queue_has_no_lesson_twice(sorted: Triage, chosen: [Need], unsaved: [Need], late: [Need]) {
  require sorted.has_no_clash() and are_distinct(chosen) and are_distinct(late)
  require are_parts_of(chosen, sorted.in_time)
  require every need in unsaved {
    need.is_among(sorted.too_late) and not sorted.outdated.has(need.lesson)
  }

  require every wanted in late {
    any need in unsaved { wanted.is_part_of(need) }
  }

  claim are_distinct(chosen + late)
}

proof fn every_lesson_sent(needs: [Need], queue: [Need], bundles: [Bundle]) {
  require every need in needs {
    need.is_queued(queue) or has_fallback(need.lesson, needs, queue)
  }

  claim if bundles.size == queue.size and every at, bundle in bundles {
    queue[at].is_served_by(bundle) and queue[at].is_met_by(bundle)
  } {
    send_every_need_or_older(bundles, needs)
  }
}

proof fn whole_queue_sent(needs: [Need], queue: [Need], bundles: [Bundle]) {
  require every need in needs { need.is_queued(queue) }
  claim if bundles.size == queue.size and every at, bundle in bundles {
    queue[at].is_served_by(bundle) and queue[at].is_met_by(bundle)
  } {
    send_every_need(bundles, needs)
  }
}

// Returns today's pieces for the link: first for what it chooses in its two rounds, and then for
// the lessons that will be late. Only what's chosen, and is due in this billing period, may use the
// link's reserve.
pub fn for_link(needs: [Need], forecast: Forecast) -> List<Bundle> {
  claim piece_total(result) <= forecast.pieces_today()
  claim if are_distinct(needs) { has_each_lesson_once(result) }
  claim every bundle in result { is_drawn_from(bundle, needs, forecast) }

  // If the link sends anything, it begins with the earliest lesson that it can rescue, or with a
  // backup that's due no later.
  claim every need in needs {
    if can_rescue(need, forecast) and result.size > 0 {
      any first in needs {
        first.lesson == result[0].lesson and can_finish(first, forecast) and first.due <= need.due
      }
    }
  }

  // What it has chosen goes in the order of its days, and each goes whole before anything follows.
  spec sorted = triage(needs, forecast)
  spec planned = keep_backups(sorted.in_time, forecast)
  claim every at in 0..min(result.size, planned.size) {
    planned[at].is_served_by(result[at])
      and (at == result.size - 1 or planned[at].is_met_by(result[at]))
  }

  // Those that will be late come after all of them, and also earliest first.
  claim every later in planned.size..result.size {
    every earlier in planned.size..=later {
      are_in_order(result[earlier], result[later], sorted.too_late)
    }
  }

  // It doesn't sit idle while it could be rescuing a lesson that's due in this billing period.
  claim every need in needs {
    if can_rescue(need, forecast) and need.due <= forecast.period_end { result.size > 0 }
  }

  // It uses its reserve for what it has chosen for this period, as far as that needs it, and for
  // nothing else.
  spec at_stake = pieces_due_by(planned, forecast.period_end)
  claim piece_total(result) <= max(at_stake, forecast.spare_today())
  claim piece_total(result) >= min(at_stake, forecast.pieces_today())
    or send_every_need_or_older(result, needs)

  // It has no room to spare while a needed piece is in no parcel, unless that piece is waiting for
  // an older revision.
  claim piece_total(result) >= forecast.spare_today() or send_every_need_or_older(result, needs)

  Triage { in_time, too_late, outdated } = triage(needs, forecast)
  chosen = keep_backups(in_time, forecast)

  prove every part in chosen { part.size() <= forecast.pieces_by(part.due) }
  prove every part in chosen {
    any need in needs { part.saves(need) or part.is_fallback_of(need) }
  }

  unsaved = without_outdated(too_late, outdated)
  late = catch_up(unsaved, chosen, forecast)
  urgent = chosen.filter(need => need.due <= forecast.period_end).sum(need => need.size())
  prove urgent == at_stake
  room = max(min(urgent, forecast.pieces_today()), forecast.spare_today())
  prove if chosen.size > 0 { chosen[0].size() > 0 }

  prove every wanted in late {
    any need in sorted.too_late { wanted.is_part_of(need) and wanted.due == need.due }
  }

  prove every lesson in outdated { has_fallback(lesson, needs, chosen) }
  proof queue_has_each_need(needs, chosen, unsaved, late)
  proof queue_is_drawn_from(needs, chosen, late, forecast)
  prove if are_distinct(needs) { are_distinct(chosen + late) } by {
    queue_has_no_lesson_twice(sorted, chosen, unsaved, late)
  }

  queue = chosen + late
  bundles = pack(queue, room)
  prove piece_total(bundles) == room or send_every_need_or_older(bundles, needs) by {
    every_lesson_sent(needs, queue, bundles)
  }

  bundles
}

// Returns what the link is to back up of a parcel that's mailed today: the lessons that it can
// easily bring, if a replacement for the parcel would be too late for them. That's judged at half
// its strength, so that it keeps room for rescues.
fn backups_for(needs: [Need], forecast: Forecast, replacement_arrives: Day) -> List<Need> {
  claim every backup in result {
    backup.due < replacement_arrives and any need in needs { backup.is_unposted_part_of(need) }
  }

  // Each of them would be on time, so none is of a late lesson.
  claim fit_unbacked(result, forecast.halved())
  claim every backup in result { backup.backed_up.is_empty() and backup.due >= forecast.today }

  // Nothing but the other backups, of lessons that are due no later, can cost a lesson its own.
  claim every need in needs {
    if need.unposted() is some(rest) and need.due < replacement_arrives {
      rest.is_among(result) or is_hopeless(rest, result, forecast.halved())
    }
  }

  at_risk = needs.filter(need => need.due < replacement_arrives).filter_map(need => need.unposted())
  prove every rest in at_risk { rest.older is none }
  sorted = triage(at_risk, forecast.halved())
  prove every lesson: LessonId { not sorted.outdated.has(lesson) }
  sorted.in_time
}

// Where a lesson stands in the link's queue. `ahead` is the number of pieces that go before it.
data Place { ahead: Size, is_late: Bool }

// The link `is_busy` if it has chosen anything to bring on time, even a backup.
data Outlook { places: Map<LessonId, Place>, is_busy: Bool }

// The queue is the one that `for_link` works through, so it may have pieces that are in the post.
// But a newest revision that's waiting for an older one stands among the late lessons, and that's
// the place that its lesson is left with.
fn link_outlook(needs: [Need], forecast: Forecast) -> Outlook {
  Triage { in_time, too_late, .. } = triage(needs, forecast)
  chosen = keep_backups(in_time, forecast)
  late = catch_up(too_late, chosen, forecast)
  first_late = chosen.size
  var places = Map<LessonId, Place>(), ahead = 0
  for at, need in chosen + late {
    places[need.lesson] = Place { ahead, is_late: at >= first_late }
    ahead += need.size()
  }

  Outlook { places, is_busy: not chosen.is_empty() }
}

// How many pieces the link can be relied on to bring from this place by `day`. That's at half its
// strength, and without the reserve if the lesson is late.
fn Place.room_by(self, day: Day, forecast: Forecast) -> Int {
  at_half = forecast.halved().pieces_by(day)
  room = if @is_late { min(at_half, forecast.spare_by(day)) } else { at_half }
  room - @ahead
}

// As long as the post is allowed has passed since the lesson's unit began, and since its newest
// revision was published.
fn has_waited_for_link(need: Need, today: Day, arrives: Day) -> Bool {
  today - max(need.due + 1, need.revision.published) >= arrives - today
}

// From its place on the link, the lesson's unposted pieces can't be relied on to come by its day,
// or as soon as a drive `arrives` if that's later. But a forecast can't see the lessons that are
// yet to be published, and those can keep a late one waiting for ever, so its wait has a limit too.
spec fn needs_drive(need: Need, needs: [Need], forecast: Forecast, arrives: Day) -> Bool {
  outlook = link_outlook(needs, forecast)
  rest = need.unposted() else return false
  has_room = outlook.places.get(need.lesson) is some(place)
    and rest.size() <= place.room_by(max(need.due, arrives), forecast)
  not has_room or outlook.is_busy and has_waited_for_link(need, forecast.today, arrives)
}

// A lesson's place in the order for a drive. The least goes first, so each field only settles a tie
// in those above it.
pub data Rank {
  is_optional: Bool,  // It doesn't need a drive, and would only fill room that's left on one.
  is_update: Bool,    // It needs one, but only for an update.
  due: Day,           // which may be long past
}

pub Rank is Ordered

// The rank that a lesson has if it needs a drive.
pub spec fn rank_when_needed(need: Need) -> Rank {
  Rank { is_optional: false, is_update: need.is_update, due: need.due }
}

// Among lessons that need a drive, updates come after all others, and each kind goes earliest
// first.
pub spec fn Rank.comes_before(self, other: Rank) -> Bool {
  if @is_update == other.is_update { @due < other.due } else { other.is_update }
}

// Both winning a drive and loading it go by this rank, so a drive has what it was mailed for.
// `rest` is the part of a need that's in no parcel.
fn Outlook.rank(self, rest: Need, forecast: Forecast, arrives: Day) -> Rank {
  room = @places[rest.lesson].room_by(max(rest.due, arrives), forecast)
  is_held_up = @is_busy and has_waited_for_link(rest, forecast.today, arrives)
  is_optional = rest.size() <= room and not is_held_up
  Rank { is_optional, is_update: rest.is_update and not is_optional, due: rest.due }
}

// What a drive could take of a lesson.
data Cargo { rank: Rank, rest: Need }

spec fn Cargo.is_of(self, need: Need, needs: [Need], forecast: Forecast, arrives: Day) -> Bool {
  @rest.is_unposted_part_of(need)
    and @rank
      == if needs_drive(need, needs, forecast, arrives) {
        rank_when_needed(need)
      } else {
        Rank { is_optional: true, is_update: false, due: need.due }
      }
}

// The list has what's in no parcel of each of the needs, with its rank, and nothing else.
spec fn is_cargo_of(list: [Cargo], needs: [Need], forecast: Forecast, arrives: Day) -> Bool {
  (every cargo in list {
    any need in needs { cargo.is_of(need, needs, forecast, arrives) }
  })
    and every need in needs {
      need.is_all_posted() or any cargo in list { cargo.is_of(need, needs, forecast, arrives) }
    }
}

// Returns the lessons in the order in which a drive would take them.
fn cargo_of(needs: [Need], forecast: Forecast, arrives: Day) -> List<Cargo> {
  claim is_cargo_of(result, needs, forecast, arrives)
  claim every need in needs { need.is_queued(result.map(cargo => cargo.rest)) }
  claim if are_distinct(needs) { are_distinct(result.map(cargo => cargo.rest)) }
  claim every later in 0..result.size {
    every earlier in 0..later { result[earlier].rank <= result[later].rank }
  }

  outlook = link_outlook(needs, forecast)
  var list = List<Cargo>()
  for at, need in needs {
    invariant every cargo in list {
      any done in needs[..at] { cargo.is_of(done, needs, forecast, arrives) }
    }

    invariant every done in needs[..at] {
      done.is_all_posted() or any cargo in list { cargo.is_of(done, needs, forecast, arrives) }
    }

    invariant if are_distinct(needs) {
      every later in 0..list.size {
        every earlier in 0..later { list[earlier].rest.lesson != list[later].rest.lesson }
      }
    }

    rest = need.unposted() else continue
    list.push(Cargo { rank: outlook.rank(rest, forecast, arrives), rest })
  }

  list.sort_by(cargo => cargo.rank)
  list
}

// Returns the rank of the first lesson that needs a drive, or none if the link can do without one.
pub fn drive_rank(needs: [Need], forecast: Forecast, arrives: Day) -> Rank? {
  // It has that lesson's own day, however long ago that was, and however long the post takes.
  claim every need in needs {
    if needs_drive(need, needs, forecast, arrives) {
      result is some(rank) and not rank_when_needed(need).comes_before(rank)
    }
  }

  claim if result is some(rank) {
    any need in needs {
      rank_when_needed(need) == rank and needs_drive(need, needs, forecast, arrives)
    }
  }

  // It asks for one whenever the link at half strength can't bring a need's unposted pieces.
  claim every need in needs {
    if need.unposted() is some(rest)
        and rest.size() > forecast.halved().pieces_by(max(need.due, arrives)) {
      result is some(rank) and not rank_when_needed(need).comes_before(rank)
    }
  }

  // It asks for one once a late lesson has waited as long as the post takes, if the link has chosen
  // anything to bring on time.
  spec chosen = keep_backups(triage(needs, forecast).in_time, forecast)
  spec since = forecast.today - (arrives - forecast.today)
  claim every need in needs {
    if need.unposted() is not none
        and need.due < since
        and need.revision.published <= since
        and chosen.size > 0 {
      result is some(rank) and not rank_when_needed(need).comes_before(rank)
    }
  }

  // It only asks on behalf of a lesson with pieces that a drive could take.
  claim if result is some(rank) {
    any need in needs {
      need.unposted() is not none and rank_when_needed(need) == rank
    }
  }

  outlook = link_outlook(needs, forecast)
  needs
    .filter_map(need => {
      rank = outlook.rank(try need.unposted(), forecast, arrives)
      if rank.is_optional { none } else { some(rank) }
    })
    .min()
}

// The lessons that need a drive go on it in the order in which they'd win one. The others follow,
// earliest first.
spec fn loads_before(
  first: Need,
  second: Need,
  needs: [Need],
  forecast: Forecast,
  arrives: Day,
) -> Bool {
  if needs_drive(second, needs, forecast, arrives) {
    needs_drive(first, needs, forecast, arrives)
      and rank_when_needed(first).comes_before(rank_when_needed(second))
  } else {
    needs_drive(first, needs, forecast, arrives) or first.due < second.due
  }
}

// The bundles begin with the lesson that won the drive, and have all of it or fill the room with
// it.
pub spec fn begin_with_winner(
  bundles: [Bundle],
  needs: [Need],
  forecast: Forecast,
  arrives: Day,
  room: Size,
) -> Bool {
  if drive_rank(needs, forecast, arrives) is some(rank) and room > 0 {
    any need in needs {
      rank_when_needed(need) == rank
        and needs_drive(need, needs, forecast, arrives)
        and bundles.first() is some(bundle)
        and need.is_served_by(bundle)
        and (bundle.pieces.size == room or need.is_sent_in(bundles))
    }
  }
}

// `backups` are the lessons that the link should go on sending, although they may be on the drive.
pub data DriveLoad { bundles: List<Bundle>, backups: List<LessonId> }

// A drive takes the lessons that need one. Any room that's left costs nothing, so it's filled with
// the others, which spares the cap.
pub fn for_drive(
  needs: [Need],
  forecast: Forecast,
  arrives: Day,
  replacement_arrives: Day,
  room: Size,
) -> DriveLoad {
  claim piece_total(result.bundles) <= room
  claim piece_total(result.bundles) == room or send_every_need(result.bundles, needs)
  claim if are_distinct(needs) { has_each_lesson_once(result.bundles) }
  claim every bundle in result.bundles {
    any need in needs { need.is_served_by(bundle) }
  }

  claim begin_with_winner(result.bundles, needs, forecast, arrives, room)
  claim result.backups == backups_for(needs, forecast, replacement_arrives).map(need => need.lesson)

  // No lesson is given room until each that goes before it has all that it can use.
  claim if are_distinct(needs) {
    every first in needs {
      every second in needs {
        if loads_before(first, second, needs, forecast, arrives)
            and any bundle in result.bundles { bundle.lesson == second.lesson } {
          first.is_sent_in(result.bundles)
        }
      }
    }
  }

  backups = backups_for(needs, forecast, replacement_arrives).map(need => need.lesson)
  cargo = cargo_of(needs, forecast, arrives)

  // The lesson that won the drive is among the cargo, and nothing there can rank before it.
  spec won = drive_rank(needs, forecast, arrives)
  prove is_cargo_of(cargo, needs, forecast, arrives)
  prove if won is some(rank) {
    any need in needs {
      rank_when_needed(need) == rank and needs_drive(need, needs, forecast, arrives)
    }
  }

  prove every need in needs {
    if needs_drive(need, needs, forecast, arrives) { not need.is_all_posted() }
  }

  prove if won is some(rank) {
    any each in cargo { each.rank == rank }
  }

  prove if won is some(rank) { cargo.size > 0 and cargo[0].rank == rank }

  queue = cargo.map(each => each.rest)
  bundles = pack(queue, room)
  proof whole_queue_sent(needs, queue, bundles)
  prove if bundles.size > 0 {
    bundles[0].pieces.size == room or queue[0].is_met_by(bundles[0])
  } by {
    cases bundles.size == 1
  }

  prove every at, bundle in bundles {
    every need in needs {
      if cargo[at].rest.is_unposted_part_of(need) and queue[at].is_met_by(bundle) {
        need.is_sent_in(bundles)
      }
    }
  }

  DriveLoad { bundles, backups }
}
