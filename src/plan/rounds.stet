// The two rounds in which a link chooses what to bring on time: first lessons, and then backups.
import ../forecast { Forecast }
import ../lessons { LessonId }
import ../need { Need, are_distinct, is_earliest_first, unbacked_due_by }

// The lesson won't be on time without the link, and can be with it, in one revision or another.
pub spec fn can_rescue(need: Need, forecast: Forecast) -> Bool {
  room = forecast.pieces_by(need.due)
  need.unbacked_size() > 0 and (need.unbacked_size() <= room or need.fallback_fits(room))
}

// Sent in this order, each of these would be on time.
spec fn are_on_time(queue: [Need], forecast: Forecast) -> Bool {
  every at, need in queue {
    queue[..at + 1].sum(each => each.size()) <= forecast.pieces_by(need.due)
  }
}

spec fn unbacked_total(needs: [Need]) -> Int { needs.sum(need => need.unbacked_size()) }

// Each of these would be on time if their backups were left to the post.
pub spec fn fit_unbacked(queue: [Need], forecast: Forecast) -> Bool {
  every at, need in queue {
    unbacked_total(queue[..at + 1]) <= forecast.pieces_by(need.due)
  }
}

pub data Triage {
  in_time: List<Need> = [],
  too_late: List<Need> = [],
  // These lessons are in both lists: in time in an older revision, and too late in their newest.
  outdated: Set<LessonId> = Set(),
}

// The one at this position is the older revision of a lesson whose newest wouldn't fit there.
spec fn Triage.falls_back_at(self, at: Int, forecast: Forecast) -> Bool {
  0 <= at < @in_time.size and any newest in @too_late {
    @in_time[at].is_fallback_of(newest)
      and newest.unbacked_size() > forecast.pieces_by(newest.due) - unbacked_total(@in_time[..at])
  }
}

// The queue has the older revision of this lesson, in place of one of the needs.
pub spec fn has_fallback(lesson: LessonId, needs: [Need], queue: [Need]) -> Bool {
  any newest in needs {
    newest.lesson == lesson and any older in queue { older.is_fallback_of(newest) }
  }
}

// No lesson is listed twice, except that an outdated one is once in each list.
pub spec fn Triage.has_no_clash(self) -> Bool {
  are_distinct(@in_time) and are_distinct(@too_late) and every saved in @in_time {
    every late in @too_late { saved.lesson != late.lesson or @outdated.has(late.lesson) }
  }
}

// Neither revision of the lesson fits beside those that are due no later, even with no backups.
pub spec fn is_hopeless(need: Need, saved: [Need], forecast: Forecast) -> Bool {
  room = forecast.pieces_by(need.due) - unbacked_due_by(saved, need.due)
  need.unbacked_size() > room and not need.fallback_fits(room)
}

// The link's first round takes the needs earliest first, and accepts each that it can finish on
// time after those that it has already accepted. So a hopeless lesson can't make a later one miss
// its day too. Backups aren't counted until the second round, which is `keep_backups`. Where the
// newest revision doesn't fit, an older one that's partly received takes its place if that does.
pub fn triage(needs: [Need], forecast: Forecast) -> Triage {
  // If any lesson can be rescued, one that's at least as early is.
  claim every need in needs {
    if can_rescue(need, forecast) {
      any saved in result.in_time { saved.unbacked_size() > 0 and saved.due <= need.due }
    }
  }

  // It only takes up an older revision if it can't save the newest.
  claim every at, need in result.in_time {
    need.is_among(needs) or result.falls_back_at(at, forecast)
  }

  claim every need in result.too_late { need.is_among(needs) }
  claim every lesson in result.outdated { has_fallback(lesson, needs, result.in_time) }

  // The link never takes on more than it can deliver in time.
  claim fit_unbacked(result.in_time, forecast)

  // It only gives up on a lesson that won't fit. A backup never takes the room that it needs.
  claim every need in result.too_late {
    result.outdated.has(need.lesson) or is_hopeless(need, result.in_time, forecast)
  }

  claim if are_distinct(needs) { result.has_no_clash() }
  claim every need in needs {
    need.is_among(result.in_time) or need.is_among(result.too_late)
  }

  claim is_earliest_first(result.in_time) and is_earliest_first(result.too_late)

  by_due = needs.sorted_by(each => each.due)
  prove if are_distinct(needs) { are_distinct(by_due) }
  var sorted = Triage {}, accepted = 0
  for at, need in by_due {
    invariant accepted == unbacked_total(sorted.in_time)

    // Only a lesson that needs the link can crowd out a later one.
    invariant accepted == 0 or any saved in sorted.in_time { saved.unbacked_size() > 0 }
    invariant every done in by_due[..at] {
      if can_rescue(done, forecast) {
        any saved in sorted.in_time { saved.unbacked_size() > 0 and saved.due <= done.due }
      }
    }

    invariant every done in by_due[..at] {
      done.is_among(sorted.in_time) or done.is_among(sorted.too_late)
    }

    invariant every place, done in sorted.in_time {
      done.is_among(needs) or sorted.falls_back_at(place, forecast)
    }

    invariant if are_distinct(by_due) {
      sorted.has_no_clash() and every later in by_due[at..] {
        (every done in sorted.in_time { done.lesson != later.lesson })
          and every done in sorted.too_late { done.lesson != later.lesson }
      }
    }

    invariant is_earliest_first(sorted.in_time) and is_earliest_first(sorted.too_late)
    invariant every later in by_due[at..] {
      (every done in sorted.in_time { done.due <= later.due })
        and every done in sorted.too_late { done.due <= later.due }
    }

    invariant every done in sorted.too_late {
      sorted.outdated.has(done.lesson) or is_hopeless(done, sorted.in_time, forecast)
    }

    prove unbacked_due_by(sorted.in_time, need.due) == accepted
    room = forecast.pieces_by(need.due) - accepted
    size = need.unbacked_size()
    if size <= room {
      accepted += size
      sorted.in_time.push(need)
    } else {
      if need.fallback() is some(older) and older.size() <= room {
        accepted += older.size()
        sorted.in_time.push(older)
        sorted.outdated.add(need.lesson)
      }

      sorted.too_late.push(need)
    }
  }

  sorted
}

// If the link has sent this many pieces by the end of the lesson at this position, that lesson is
// on time, and so are the later ones if their backups are left to the post.
spec fn may_finish_after(sent: Int, saved: [Need], at: Int, forecast: Forecast) -> Bool {
  0 <= at and every later in at..saved.size {
    sent + unbacked_total(saved[..later + 1]) - unbacked_total(saved[..at + 1])
      <= forecast.pieces_by(saved[later].due)
  }
}

// For each of the saved lessons, returns the most pieces that may have gone by the end of it.
fn finishing_limits(saved: [Need], forecast: Forecast) -> List<Int> {
  claim result.size == saved.size and every at, limit in result {
    may_finish_after(limit, saved, at, forecast)
      and not may_finish_after(limit + 1, saved, at, forecast)
  }

  claim every at in 1..saved.size { result[at - 1] + saved[at].unbacked_size() <= result[at] }

  var limits = saved.map(need => forecast.pieces_by(need.due))
  for at in reverse 1..saved.size {
    invariant every earlier in 0..at - 1 {
      limits[earlier] == forecast.pieces_by(saved[earlier].due)
    }

    invariant every done in max(at - 1, 0)..saved.size {
      may_finish_after(limits[done], saved, done, forecast)
        and not may_finish_after(limits[done] + 1, saved, done, forecast)
    }

    limits[at - 1] = min(limits[at - 1], limits[at] - saved[at].unbacked_size())
  }

  limits
}

pub spec fn are_parts_of(parts: [Need], needs: [Need]) -> Bool {
  every part in parts {
    any need in needs { part.saves(need) }
  }
}

// After what's chosen for earlier lessons, sending all of this one would make it or a later one
// late.
spec fn has_no_room_for(at: Int, saved: [Need], chosen: [Need], forecast: Forecast) -> Bool {
  0 <= at < saved.size and any count in 0..=chosen.size {
    ahead = chosen[..count].sum(each => each.size())
    are_parts_of(chosen[..count], saved[..at])
      and not may_finish_after(ahead + saved[at].size(), saved, at, forecast)
  }
}

proof fn no_room_past_limit(
  at: Int,
  saved: [Need],
  chosen: [Need],
  limit: Int,
  forecast: Forecast,
) {
  require 0 <= at < saved.size and are_parts_of(chosen, saved[..at])
  require not may_finish_after(limit + 1, saved, at, forecast)

  spec sent = chosen.sum(each => each.size()) + saved[at].size()
  claim sent <= limit or has_no_room_for(at, saved, chosen, forecast)
}

// The link's second round takes the backups of the saved lessons earliest first, and keeps each if
// all of it fits with everything that's already chosen still on time. Returns what the link is to
// bring of those lessons, in the same order.
pub fn keep_backups(saved: [Need], forecast: Forecast) -> List<Need> {
  proved require fit_unbacked(saved, forecast) and is_earliest_first(saved)

  // Every lesson that was saved stays saved, whatever backups go before it.
  claim every need in saved {
    need.unbacked_size() == 0 or any part in result { part.saves(need) }
  }

  claim every need in saved { need.is_queued(result) }
  claim are_on_time(result, forecast) and is_earliest_first(result)
  claim are_parts_of(result, saved)
  claim if are_distinct(saved) { are_distinct(result) }

  // A backup only gives way if there's no room for it.
  claim every at, need in saved {
    need.is_among(result) or has_no_room_for(at, saved, result, forecast)
  }

  limits = finishing_limits(saved, forecast)
  var chosen = List<Need>(), ahead = 0
  for at, need in saved {
    invariant ahead == chosen.sum(each => each.size())
    invariant at == saved.size or ahead + saved[at].unbacked_size() <= limits[at]
    invariant are_parts_of(chosen, saved[..at])
    invariant if are_distinct(saved) {
      are_distinct(chosen) and every part in chosen {
        every later in saved[at..] { part.lesson != later.lesson }
      }
    }

    invariant every done in saved[..at] {
      (done.is_all_posted() and done.unbacked_size() == 0)
        or any part in chosen { part.saves(done) }
    }

    invariant every done, whole in saved[..at] {
      whole.is_among(chosen) or has_no_room_for(done, saved, chosen, forecast)
    }

    proof no_room_past_limit(at, saved, chosen, limits[at], forecast)
    part = need.part_within(limits[at] - ahead) else continue
    ahead += part.size()
    chosen.push(part)
  }

  chosen
}
