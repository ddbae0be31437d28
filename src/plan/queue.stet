// The order in which a link works through a family's needs.
part proofs/queue

import ../forecast { Forecast }
import ../lessons { LessonId }
import ../need { Need, are_distinct, is_earliest_first }
import ./rounds { Triage, are_parts_of, has_fallback, keep_backups, triage }

// What the link has chosen to bring on time goes before what will be late. Either may have pieces
// that are in the post.
pub data Queue { chosen: List<Need>, late: List<Need> }

// Where a lesson's newest revision stands while the link is finishing an older one.
pub type Newest =
  // For sending. One piece of it would hide the older revision from the next inventory.
  | held_back
  // For judging whether it needs a drive, since the link will come to it once the older one is
  // done.
  | among_the_late

pub spec fn is_drawn_queue(queue: [Need], needs: [Need], forecast: Forecast) -> Bool {
  every queued in queue {
    any need in needs {
      queued.is_part_of(need)
        or queued.is_fallback_of(need) and need.fallback_fits(forecast.pieces_by(need.due))
    }
  }
}

pub fn link_queue(needs: [Need], forecast: Forecast, newest: Newest) -> Queue {
  spec sorted = triage(needs, forecast)
  claim identical(result.chosen, keep_backups(sorted.in_time, forecast))
  claim is_earliest_first(result.late) and every wanted in result.late {
    any need in sorted.too_late { wanted.is_part_of(need) and wanted.due == need.due }
  }

  // Only what's needed is queued, and no lesson is left out.
  claim is_drawn_queue(result.chosen + result.late, needs, forecast)
  claim every need in needs {
    need.is_queued(result.chosen + result.late)
      or has_fallback(need.lesson, needs, result.chosen + result.late)
  }

  claim if newest is :held_back and are_distinct(needs) {
    are_distinct(result.chosen + result.late)
  }

  Triage { in_time, too_late, outdated } = triage(needs, forecast)
  chosen = keep_backups(in_time, forecast)
  prove every part in chosen { part.size() <= forecast.pieces_by(part.due) }
  prove every part in chosen {
    any need in needs { part.saves(need) or part.is_fallback_of(need) }
  }

  unsaved = match newest {
    :held_back => without_outdated(too_late, outdated)
    :among_the_late => too_late
  }

  late = catch_up(unsaved, chosen, forecast)
  prove every wanted in late {
    any need in sorted.too_late { wanted.is_part_of(need) and wanted.due == need.due }
  }

  prove every lesson in outdated { has_fallback(lesson, needs, chosen) }
  proof queue_has_each_need(needs, chosen, unsaved, late)
  proof queue_is_drawn_from(needs, chosen, late, forecast)
  prove if newest is :held_back and are_distinct(needs) { are_distinct(chosen + late) } by {
    queue_has_no_lesson_twice(sorted, chosen, unsaved, late)
  }

  Queue { chosen, late }
}

fn without_outdated(take too_late: List<Need>, outdated: Set<LessonId>) -> List<Need> {
  claim every need in old too_late { outdated.has(need.lesson) or need.is_among(result) }
  claim every need in result {
    need.is_among(old too_late) and not outdated.has(need.lesson)
  }

  claim if are_distinct(old too_late) { are_distinct(result) }
  claim if is_earliest_first(old too_late) { is_earliest_first(result) }

  too_late.retain(need => not outdated.has(need.lesson))
  too_late
}

// Of the lessons that will be late, the link repeats what's in the post only if it can finish
// first.
fn catch_up(too_late: [Need], chosen: [Need], forecast: Forecast) -> List<Need> {
  proved require is_earliest_first(too_late)
  claim is_earliest_first(result)
  claim every need in too_late { need.is_queued(result) }
  claim if are_distinct(too_late) { are_distinct(result) }
  claim every wanted in result {
    any need in too_late { wanted.is_part_of(need) and wanted.due == need.due }
  }

  var queue = List<Need>(), ahead = chosen.sum(need => need.size())
  for at, need in too_late {
    invariant every done in too_late[..at] { done.is_queued(queue) }
    invariant if are_distinct(too_late) {
      are_distinct(queue) and every queued in queue {
        every later in too_late[at..] { queued.lesson != later.lesson }
      }
    }

    invariant every queued in queue {
      every later in too_late[at..] { queued.due <= later.due }
    }

    beats_post = ahead + need.size() <= forecast.pieces_by(need.post_arrives - 1)
    wanted = (if beats_post { some(need) } else { need.unposted() }) else continue
    ahead += wanted.size()
    queue.push(wanted)
  }

  queue
}
