// Chooses what goes on a drive that's mailed to a family today.
import ../lessons { Bundle, Day, LessonId, has_each_lesson_once, piece_total }
import ../need { Need, are_distinct, is_earliest_first, send_every_need }
import ./backups { backups_for }
import ./packing { pack, whole_queue_sent }
import ./ranking { Rank, Situation, drive_rank, link_outlook, needs_drive, rank_when_needed }

// What a drive could take of each lesson, in the order in which it would take them. The `optional`
// lessons don't need a drive, and only fill room that's left on one.
data Cargo { needed: List<Need> = [], optional: List<Need> = [] }

// The list has what's in no parcel of each of the needs that does or doesn't need a drive, and
// nothing else.
spec fn are_rests_of(list: [Need], needs: [Need], is_needed: Bool, situation: Situation) -> Bool {
  (every rest in list {
    any need in needs {
      rest.is_unposted_part_of(need) and needs_drive(need, situation) == is_needed
    }
  })
    and every need in needs {
      if needs_drive(need, situation) == is_needed and not need.is_all_posted() {
        any rest in list { rest.is_unposted_part_of(need) }
      }
    }
}

spec fn Cargo.has_no_clash(self) -> Bool {
  are_distinct(@needed) and are_distinct(@optional) and every first in @needed {
    every second in @optional { first.lesson != second.lesson }
  }
}

fn cargo_of(situation: Situation) -> Cargo {
  claim are_rests_of(result.needed, situation.needs, true, situation)
  claim are_rests_of(result.optional, situation.needs, false, situation)
  claim if are_distinct(situation.needs) { result.has_no_clash() }
  claim is_earliest_first(result.optional)
  claim every later in 0..result.needed.size {
    every earlier in 0..later {
      not rank_when_needed(result.needed[later])
        .comes_before(rank_when_needed(result.needed[earlier]))
    }
  }

  outlook = link_outlook(situation)
  var cargo = Cargo {}
  for at, need in situation.needs {
    invariant are_rests_of(cargo.needed, situation.needs[..at], true, situation)
    invariant are_rests_of(cargo.optional, situation.needs[..at], false, situation)
    invariant if are_distinct(situation.needs) { cargo.has_no_clash() }

    rest = need.unposted() else continue
    if outlook.calls_for_drive(rest, situation) {
      cargo.needed.push(rest)
    } else {
      cargo.optional.push(rest)
    }
  }

  cargo.needed.sort_by(rest => Rank.of(rest))
  cargo.optional.sort_by(rest => rest.due)
  cargo
}

// The lessons that need a drive go on it in the order in which they'd win one. The others follow,
// earliest first.
spec fn loads_before(first: Need, second: Need, situation: Situation) -> Bool {
  if needs_drive(second, situation) {
    needs_drive(first, situation) and rank_when_needed(first).comes_before(rank_when_needed(second))
  } else {
    needs_drive(first, situation) or first.due < second.due
  }
}

// The bundles begin with the lesson that won the drive, and have all of it or fill the room with
// it.
pub spec fn begin_with_winner(bundles: [Bundle], situation: Situation, room: Size) -> Bool {
  if drive_rank(situation) is some(rank) and room > 0 {
    any need in situation.needs {
      rank_when_needed(need) == rank
        and needs_drive(need, situation)
        and bundles.first() is some(bundle)
        and need.is_served_by(bundle)
        and (bundle.pieces.size == room or need.is_sent_in(bundles))
    }
  }
}

// `backups` are the lessons that the link should go on sending, although they may be on the drive.
pub data DriveLoad { bundles: List<Bundle>, backups: List<LessonId> }

// A drive takes the lessons that need one. Any room that's left costs nothing, so it's filled with
// the others, which spares the cap.
pub fn for_drive(situation: Situation, replacement_arrives: Day, room: Size) -> DriveLoad {
  claim piece_total(result.bundles) <= room
  claim piece_total(result.bundles) == room or send_every_need(result.bundles, situation.needs)
  claim if are_distinct(situation.needs) { has_each_lesson_once(result.bundles) }
  claim every bundle in result.bundles {
    any need in situation.needs { need.is_served_by(bundle) }
  }

  claim begin_with_winner(result.bundles, situation, room)
  claim result.backups == backups_for(situation.needs, situation.forecast, replacement_arrives)
    .map(need => need.lesson)

  // No lesson is given room until each that goes before it has all that it can use.
  claim if are_distinct(situation.needs) {
    every first in situation.needs {
      every second in situation.needs {
        if loads_before(first, second, situation)
            and any bundle in result.bundles { bundle.lesson == second.lesson } {
          first.is_sent_in(result.bundles)
        }
      }
    }
  }

  backups =
    backups_for(situation.needs, situation.forecast, replacement_arrives).map(need => need.lesson)
  Cargo { needed, optional } = cargo_of(situation)

  // The lesson that won the drive is among the cargo, and nothing there can rank before it.
  spec won = drive_rank(situation)
  prove every need in situation.needs {
    if needs_drive(need, situation) { not need.is_all_posted() }
  }

  prove if won is some(rank) { needed.size > 0 and rank_when_needed(needed[0]) == rank }

  spec first_optional = needed.size
  queue = needed + optional
  bundles = pack(queue, room)
  proof whole_queue_sent(situation.needs, queue, bundles)

  prove every at, bundle in bundles {
    every need in situation.needs {
      if queue[at].is_unposted_part_of(need) and queue[at].is_met_by(bundle) {
        need.is_sent_in(bundles)
      }
    }
  }

  // A lesson that goes before another stands before it in the queue.
  prove if are_distinct(situation.needs) {
    every at, rest in queue {
      every need in situation.needs {
        if rest.lesson == need.lesson {
          rest.is_unposted_part_of(need) and needs_drive(need, situation) == (at < first_optional)
        }
      }
    }
  }

  prove if are_distinct(situation.needs) {
    every first in situation.needs {
      every second in situation.needs {
        every later, rest in queue {
          if loads_before(first, second, situation)
              and rest.lesson == second.lesson
              and not first.is_all_posted() {
            any earlier in 0..later { queue[earlier].is_unposted_part_of(first) }
          }
        }
      }
    }
  }

  DriveLoad { bundles, backups }
}
