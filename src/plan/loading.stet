// Chooses what goes on a drive that's mailed to a family today.
import ../lessons { Bundle, Day, LessonId, has_each_lesson_once, piece_total }
import ../need { Need, are_distinct, send_every_need }
import ./backups { backups_for }
import ./packing { pack, whole_queue_sent }
import ./ranking { Rank, Situation, drive_rank, link_outlook, needs_drive, rank_when_needed }

// What a drive could take of a lesson.
data Cargo { rank: Rank, rest: Need }

spec fn Cargo.is_of(self, need: Need, situation: Situation) -> Bool {
  @rest.is_unposted_part_of(need)
    and @rank
      == if needs_drive(need, situation) {
        rank_when_needed(need)
      } else {
        Rank { is_optional: true, is_update: false, due: need.due }
      }
}

// The list has what's in no parcel of each of the needs, with its rank, and nothing else.
spec fn is_cargo_of(list: [Cargo], situation: Situation) -> Bool {
  (every cargo in list {
    any need in situation.needs { cargo.is_of(need, situation) }
  })
    and every need in situation.needs {
      need.is_all_posted() or any cargo in list { cargo.is_of(need, situation) }
    }
}

// Returns the lessons in the order in which a drive would take them.
fn cargo_of(situation: Situation) -> List<Cargo> {
  claim is_cargo_of(result, situation)
  claim every need in situation.needs { need.is_queued(result.map(cargo => cargo.rest)) }
  claim if are_distinct(situation.needs) { are_distinct(result.map(cargo => cargo.rest)) }
  claim every later in 0..result.size {
    every earlier in 0..later { result[earlier].rank <= result[later].rank }
  }

  outlook = link_outlook(situation)
  var list = List<Cargo>()
  for at, need in situation.needs {
    invariant every cargo in list {
      any done in situation.needs[..at] { cargo.is_of(done, situation) }
    }

    invariant every done in situation.needs[..at] {
      done.is_all_posted() or any cargo in list { cargo.is_of(done, situation) }
    }

    invariant if are_distinct(situation.needs) {
      every later in 0..list.size {
        every earlier in 0..later { list[earlier].rest.lesson != list[later].rest.lesson }
      }
    }

    rest = need.unposted() else continue
    list.push(Cargo { rank: outlook.rank(rest, situation), rest })
  }

  list.sort_by(cargo => cargo.rank)
  list
}

// The lessons that need a drive go on it in the order in which they'd win one. The others follow,
// earliest first.
spec fn loads_before(first: Need, second: Need, situation: Situation) -> Bool {
  if needs_drive(second, situation) {
    needs_drive(first, situation) and rank_when_needed(first).comes_before(rank_when_needed(second))
  } else {
    needs_drive(first, situation) or first.due < second.due
  }
}

// The bundles begin with the lesson that won the drive, and have all of it or fill the room with
// it.
pub spec fn begin_with_winner(bundles: [Bundle], situation: Situation, room: Size) -> Bool {
  if drive_rank(situation) is some(rank) and room > 0 {
    any need in situation.needs {
      rank_when_needed(need) == rank
        and needs_drive(need, situation)
        and bundles.first() is some(bundle)
        and need.is_served_by(bundle)
        and (bundle.pieces.size == room or need.is_sent_in(bundles))
    }
  }
}

// `backups` are the lessons that the link should go on sending, although they may be on the drive.
pub data DriveLoad { bundles: List<Bundle>, backups: List<LessonId> }

// A drive takes the lessons that need one. Any room that's left costs nothing, so it's filled with
// the others, which spares the cap.
pub fn for_drive(situation: Situation, replacement_arrives: Day, room: Size) -> DriveLoad {
  claim piece_total(result.bundles) <= room
  claim piece_total(result.bundles) == room or send_every_need(result.bundles, situation.needs)
  claim if are_distinct(situation.needs) { has_each_lesson_once(result.bundles) }
  claim every bundle in result.bundles {
    any need in situation.needs { need.is_served_by(bundle) }
  }

  claim begin_with_winner(result.bundles, situation, room)
  claim result.backups == backups_for(situation.needs, situation.forecast, replacement_arrives)
    .map(need => need.lesson)

  // No lesson is given room until each that goes before it has all that it can use.
  claim if are_distinct(situation.needs) {
    every first in situation.needs {
      every second in situation.needs {
        if loads_before(first, second, situation)
            and any bundle in result.bundles { bundle.lesson == second.lesson } {
          first.is_sent_in(result.bundles)
        }
      }
    }
  }

  backups =
    backups_for(situation.needs, situation.forecast, replacement_arrives).map(need => need.lesson)
  cargo = cargo_of(situation)

  // The lesson that won the drive is among the cargo, and nothing there can rank before it.
  spec won = drive_rank(situation)
  prove is_cargo_of(cargo, situation)
  prove if won is some(rank) {
    any need in situation.needs {
      rank_when_needed(need) == rank and needs_drive(need, situation)
    }
  }

  prove every need in situation.needs {
    if needs_drive(need, situation) { not need.is_all_posted() }
  }

  prove if won is some(rank) {
    any each in cargo { each.rank == rank }
  }

  prove if won is some(rank) { cargo.size > 0 and cargo[0].rank == rank }

  queue = cargo.map(each => each.rest)
  bundles = pack(queue, room)
  proof whole_queue_sent(situation.needs, queue, bundles)
  prove if bundles.size > 0 {
    bundles[0].pieces.size == room or queue[0].is_met_by(bundles[0])
  } by {
    cases bundles.size == 1
  }

  prove every at, bundle in bundles {
    every need in situation.needs {
      if cargo[at].rest.is_unposted_part_of(need) and queue[at].is_met_by(bundle) {
        need.is_sent_in(bundles)
      }
    }
  }

  DriveLoad { bundles, backups }
}
