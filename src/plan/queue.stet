// The order in which a link works through a family's needs.
import ../forecast { Forecast }
import ../lessons { LessonId }
import ../need { Need, are_distinct, is_earliest_first }

// The link holds a newest revision back while it's finishing an older one, since one piece of it
// would hide the older one from the next inventory.
pub fn without_outdated(take too_late: List<Need>, outdated: Set<LessonId>) -> List<Need> {
  claim every need in old too_late { outdated.has(need.lesson) or need.is_among(result) }
  claim every need in result {
    need.is_among(old too_late) and not outdated.has(need.lesson)
  }

  claim if are_distinct(old too_late) { are_distinct(result) }
  claim if is_earliest_first(old too_late) { is_earliest_first(result) }

  too_late.retain(need => not outdated.has(need.lesson))
  too_late
}

// Of the lessons that will be late, the link repeats what's in the post only if it can finish
// first.
pub fn catch_up(too_late: [Need], chosen: [Need], forecast: Forecast) -> List<Need> {
  proved require is_earliest_first(too_late)
  claim is_earliest_first(result)
  claim every need in too_late { need.is_queued(result) }
  claim if are_distinct(too_late) { are_distinct(result) }
  claim every wanted in result {
    any need in too_late { wanted.is_part_of(need) and wanted.due == need.due }
  }

  var queue = List<Need>(), ahead = chosen.sum(need => need.size())
  for at, need in too_late {
    invariant every done in too_late[..at] { done.is_queued(queue) }
    invariant if are_distinct(too_late) {
      are_distinct(queue) and every queued in queue {
        every later in too_late[at..] { queued.lesson != later.lesson }
      }
    }

    invariant every queued in queue {
      every later in too_late[at..] { queued.due <= later.due }
    }

    beats_post = ahead + need.size() <= forecast.pieces_by(need.post_arrives - 1)
    wanted = (if beats_post { some(need) } else { need.unposted() }) else continue
    ahead += wanted.size()
    queue.push(wanted)
  }

  queue
}
