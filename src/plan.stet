// Chooses which pieces travel by each route, for one family.
import ./forecast { Forecast }
import ./lessons { Bundle, Day, LessonId, has_each_lesson_once, piece_total }
import ./need { Need, are_distinct, send_every_need }
import ./plan/backups { backups_for }
import ./plan/packing { pack, whole_queue_sent }
import ./plan/queue { catch_up }
import ./plan/rounds { Triage, keep_backups, triage }

// Where a lesson stands in the link's queue. `ahead` is the number of pieces that go before it.
data Place { ahead: Size, is_late: Bool }

// The link `is_busy` if it has chosen anything to bring on time, even a backup.
data Outlook { places: Map<LessonId, Place>, is_busy: Bool }

// The queue is the one that `for_link` works through, so it may have pieces that are in the post.
// But a newest revision that's waiting for an older one stands among the late lessons, and that's
// the place that its lesson is left with.
fn link_outlook(needs: [Need], forecast: Forecast) -> Outlook {
  Triage { in_time, too_late, .. } = triage(needs, forecast)
  chosen = keep_backups(in_time, forecast)
  late = catch_up(too_late, chosen, forecast)
  first_late = chosen.size
  var places = Map<LessonId, Place>(), ahead = 0
  for at, need in chosen + late {
    places[need.lesson] = Place { ahead, is_late: at >= first_late }
    ahead += need.size()
  }

  Outlook { places, is_busy: not chosen.is_empty() }
}

// How many pieces the link can be relied on to bring from this place by `day`. That's at half its
// strength, and without the reserve if the lesson is late.
fn Place.room_by(self, day: Day, forecast: Forecast) -> Int {
  at_half = forecast.halved().pieces_by(day)
  room = if @is_late { min(at_half, forecast.spare_by(day)) } else { at_half }
  room - @ahead
}

// As long as the post is allowed has passed since the lesson's unit began, and since its newest
// revision was published.
fn has_waited_for_link(need: Need, today: Day, arrives: Day) -> Bool {
  today - max(need.due + 1, need.revision.published) >= arrives - today
}

// From its place on the link, the lesson's unposted pieces can't be relied on to come by its day,
// or as soon as a drive `arrives` if that's later. But a forecast can't see the lessons that are
// yet to be published, and those can keep a late one waiting for ever, so its wait has a limit too.
spec fn needs_drive(need: Need, needs: [Need], forecast: Forecast, arrives: Day) -> Bool {
  outlook = link_outlook(needs, forecast)
  rest = need.unposted() else return false
  has_room = outlook.places.get(need.lesson) is some(place)
    and rest.size() <= place.room_by(max(need.due, arrives), forecast)
  not has_room or outlook.is_busy and has_waited_for_link(need, forecast.today, arrives)
}

// A lesson's place in the order for a drive. The least goes first, so each field only settles a tie
// in those above it.
pub data Rank {
  is_optional: Bool,  // It doesn't need a drive, and would only fill room that's left on one.
  is_update: Bool,    // It needs one, but only for an update.
  due: Day,           // which may be long past
}

pub Rank is Ordered

// The rank that a lesson has if it needs a drive.
pub spec fn rank_when_needed(need: Need) -> Rank {
  Rank { is_optional: false, is_update: need.is_update, due: need.due }
}

// Among lessons that need a drive, updates come after all others, and each kind goes earliest
// first.
pub spec fn Rank.comes_before(self, other: Rank) -> Bool {
  if @is_update == other.is_update { @due < other.due } else { other.is_update }
}

// Both winning a drive and loading it go by this rank, so a drive has what it was mailed for.
// `rest` is the part of a need that's in no parcel.
fn Outlook.rank(self, rest: Need, forecast: Forecast, arrives: Day) -> Rank {
  room = @places[rest.lesson].room_by(max(rest.due, arrives), forecast)
  is_held_up = @is_busy and has_waited_for_link(rest, forecast.today, arrives)
  is_optional = rest.size() <= room and not is_held_up
  Rank { is_optional, is_update: rest.is_update and not is_optional, due: rest.due }
}

// What a drive could take of a lesson.
data Cargo { rank: Rank, rest: Need }

spec fn Cargo.is_of(self, need: Need, needs: [Need], forecast: Forecast, arrives: Day) -> Bool {
  @rest.is_unposted_part_of(need)
    and @rank
      == if needs_drive(need, needs, forecast, arrives) {
        rank_when_needed(need)
      } else {
        Rank { is_optional: true, is_update: false, due: need.due }
      }
}

// The list has what's in no parcel of each of the needs, with its rank, and nothing else.
spec fn is_cargo_of(list: [Cargo], needs: [Need], forecast: Forecast, arrives: Day) -> Bool {
  (every cargo in list {
    any need in needs { cargo.is_of(need, needs, forecast, arrives) }
  })
    and every need in needs {
      need.is_all_posted() or any cargo in list { cargo.is_of(need, needs, forecast, arrives) }
    }
}

// Returns the lessons in the order in which a drive would take them.
fn cargo_of(needs: [Need], forecast: Forecast, arrives: Day) -> List<Cargo> {
  claim is_cargo_of(result, needs, forecast, arrives)
  claim every need in needs { need.is_queued(result.map(cargo => cargo.rest)) }
  claim if are_distinct(needs) { are_distinct(result.map(cargo => cargo.rest)) }
  claim every later in 0..result.size {
    every earlier in 0..later { result[earlier].rank <= result[later].rank }
  }

  outlook = link_outlook(needs, forecast)
  var list = List<Cargo>()
  for at, need in needs {
    invariant every cargo in list {
      any done in needs[..at] { cargo.is_of(done, needs, forecast, arrives) }
    }

    invariant every done in needs[..at] {
      done.is_all_posted() or any cargo in list { cargo.is_of(done, needs, forecast, arrives) }
    }

    invariant if are_distinct(needs) {
      every later in 0..list.size {
        every earlier in 0..later { list[earlier].rest.lesson != list[later].rest.lesson }
      }
    }

    rest = need.unposted() else continue
    list.push(Cargo { rank: outlook.rank(rest, forecast, arrives), rest })
  }

  list.sort_by(cargo => cargo.rank)
  list
}

// Returns the rank of the first lesson that needs a drive, or none if the link can do without one.
pub fn drive_rank(needs: [Need], forecast: Forecast, arrives: Day) -> Rank? {
  // It has that lesson's own day, however long ago that was, and however long the post takes.
  claim every need in needs {
    if needs_drive(need, needs, forecast, arrives) {
      result is some(rank) and not rank_when_needed(need).comes_before(rank)
    }
  }

  claim if result is some(rank) {
    any need in needs {
      rank_when_needed(need) == rank and needs_drive(need, needs, forecast, arrives)
    }
  }

  // It asks for one whenever the link at half strength can't bring a need's unposted pieces.
  claim every need in needs {
    if need.unposted() is some(rest)
        and rest.size() > forecast.halved().pieces_by(max(need.due, arrives)) {
      result is some(rank) and not rank_when_needed(need).comes_before(rank)
    }
  }

  // It asks for one once a late lesson has waited as long as the post takes, if the link has chosen
  // anything to bring on time.
  spec chosen = keep_backups(triage(needs, forecast).in_time, forecast)
  spec since = forecast.today - (arrives - forecast.today)
  claim every need in needs {
    if need.unposted() is not none
        and need.due < since
        and need.revision.published <= since
        and chosen.size > 0 {
      result is some(rank) and not rank_when_needed(need).comes_before(rank)
    }
  }

  // It only asks on behalf of a lesson with pieces that a drive could take.
  claim if result is some(rank) {
    any need in needs {
      need.unposted() is not none and rank_when_needed(need) == rank
    }
  }

  outlook = link_outlook(needs, forecast)
  needs
    .filter_map(need => {
      rank = outlook.rank(try need.unposted(), forecast, arrives)
      if rank.is_optional { none } else { some(rank) }
    })
    .min()
}

// The lessons that need a drive go on it in the order in which they'd win one. The others follow,
// earliest first.
spec fn loads_before(
  first: Need,
  second: Need,
  needs: [Need],
  forecast: Forecast,
  arrives: Day,
) -> Bool {
  if needs_drive(second, needs, forecast, arrives) {
    needs_drive(first, needs, forecast, arrives)
      and rank_when_needed(first).comes_before(rank_when_needed(second))
  } else {
    needs_drive(first, needs, forecast, arrives) or first.due < second.due
  }
}

// The bundles begin with the lesson that won the drive, and have all of it or fill the room with
// it.
pub spec fn begin_with_winner(
  bundles: [Bundle],
  needs: [Need],
  forecast: Forecast,
  arrives: Day,
  room: Size,
) -> Bool {
  if drive_rank(needs, forecast, arrives) is some(rank) and room > 0 {
    any need in needs {
      rank_when_needed(need) == rank
        and needs_drive(need, needs, forecast, arrives)
        and bundles.first() is some(bundle)
        and need.is_served_by(bundle)
        and (bundle.pieces.size == room or need.is_sent_in(bundles))
    }
  }
}

// `backups` are the lessons that the link should go on sending, although they may be on the drive.
pub data DriveLoad { bundles: List<Bundle>, backups: List<LessonId> }

// A drive takes the lessons that need one. Any room that's left costs nothing, so it's filled with
// the others, which spares the cap.
pub fn for_drive(
  needs: [Need],
  forecast: Forecast,
  arrives: Day,
  replacement_arrives: Day,
  room: Size,
) -> DriveLoad {
  claim piece_total(result.bundles) <= room
  claim piece_total(result.bundles) == room or send_every_need(result.bundles, needs)
  claim if are_distinct(needs) { has_each_lesson_once(result.bundles) }
  claim every bundle in result.bundles {
    any need in needs { need.is_served_by(bundle) }
  }

  claim begin_with_winner(result.bundles, needs, forecast, arrives, room)
  claim result.backups == backups_for(needs, forecast, replacement_arrives).map(need => need.lesson)

  // No lesson is given room until each that goes before it has all that it can use.
  claim if are_distinct(needs) {
    every first in needs {
      every second in needs {
        if loads_before(first, second, needs, forecast, arrives)
            and any bundle in result.bundles { bundle.lesson == second.lesson } {
          first.is_sent_in(result.bundles)
        }
      }
    }
  }

  backups = backups_for(needs, forecast, replacement_arrives).map(need => need.lesson)
  cargo = cargo_of(needs, forecast, arrives)

  // The lesson that won the drive is among the cargo, and nothing there can rank before it.
  spec won = drive_rank(needs, forecast, arrives)
  prove is_cargo_of(cargo, needs, forecast, arrives)
  prove if won is some(rank) {
    any need in needs {
      rank_when_needed(need) == rank and needs_drive(need, needs, forecast, arrives)
    }
  }

  prove every need in needs {
    if needs_drive(need, needs, forecast, arrives) { not need.is_all_posted() }
  }

  prove if won is some(rank) {
    any each in cargo { each.rank == rank }
  }

  prove if won is some(rank) { cargo.size > 0 and cargo[0].rank == rank }

  queue = cargo.map(each => each.rest)
  bundles = pack(queue, room)
  proof whole_queue_sent(needs, queue, bundles)
  prove if bundles.size > 0 {
    bundles[0].pieces.size == room or queue[0].is_met_by(bundles[0])
  } by {
    cases bundles.size == 1
  }

  prove every at, bundle in bundles {
    every need in needs {
      if cargo[at].rest.is_unposted_part_of(need) and queue[at].is_met_by(bundle) {
        need.is_sent_in(bundles)
      }
    }
  }

  DriveLoad { bundles, backups }
}
