// Chooses the pieces that go by link today, for one family.
import ../forecast { Forecast }
import ../lessons { Bundle, has_each_lesson_once, piece_total }
import ../need { Need, are_distinct, pieces_due_by, send_every_need_or_older }
import ./packing { pack }
import ./queue { Queue, link_queue }
import ./rounds { can_rescue, has_fallback, keep_backups, triage }

spec fn can_finish(need: Need, forecast: Forecast) -> Bool {
  room = forecast.pieces_by(need.due)
  need.fits(room) or need.fallback_fits(room)
}

// Both bundles are for lessons among these needs, and the first is due no later than the second.
spec fn are_in_order(first: Bundle, second: Bundle, needs: [Need]) -> Bool {
  any early in needs {
    early.lesson == first.lesson
      and any late in needs { late.lesson == second.lesson and early.due <= late.due }
  }
}

// The bundle serves one of the needs, or its older revision if the link can finish that on time.
spec fn is_drawn_from(bundle: Bundle, needs: [Need], forecast: Forecast) -> Bool {
  opaque
  any need in needs {
    need.is_served_by(bundle)
      or need.fallback() is some(older)
        and older.is_served_by(bundle)
        and need.fallback_fits(forecast.pieces_by(need.due))
  }
}

// Returns today's pieces for the link: first for what it chooses in its two rounds, and then for
// the lessons that will be late. Only what's chosen, and is due in this billing period, may use the
// link's reserve.
pub fn for_link(needs: [Need], forecast: Forecast) -> List<Bundle> {
  claim piece_total(result) <= forecast.pieces_today()
  claim if are_distinct(needs) { has_each_lesson_once(result) }
  claim every bundle in result { is_drawn_from(bundle, needs, forecast) }

  // If the link sends anything, it begins with the earliest lesson that it can rescue, or with a
  // backup that's due no later.
  claim every need in needs {
    if can_rescue(need, forecast) and result.size > 0 {
      any first in needs {
        first.lesson == result[0].lesson and can_finish(first, forecast) and first.due <= need.due
      }
    }
  }

  // What it has chosen goes in the order of its days, and each goes whole before anything follows.
  spec sorted = triage(needs, forecast)
  spec planned = keep_backups(sorted.in_time, forecast)
  claim every at in 0..min(result.size, planned.size) {
    planned[at].is_served_by(result[at])
      and (at == result.size - 1 or planned[at].is_met_by(result[at]))
  }

  // Those that will be late come after all of them, and also earliest first.
  claim every later in planned.size..result.size {
    every earlier in planned.size..=later {
      are_in_order(result[earlier], result[later], sorted.too_late)
    }
  }

  // It doesn't sit idle while it could be rescuing a lesson that's due in this billing period.
  claim every need in needs {
    if can_rescue(need, forecast) and need.due <= forecast.period_end { result.size > 0 }
  }

  // It uses its reserve for what it has chosen for this period, as far as that needs it, and for
  // nothing else.
  spec at_stake = pieces_due_by(planned, forecast.period_end)
  claim piece_total(result) <= max(at_stake, forecast.spare_today())
  claim piece_total(result) >= min(at_stake, forecast.pieces_today())
    or send_every_need_or_older(result, needs)

  // It has no room to spare while a needed piece is in no parcel, unless that piece is waiting for
  // an older revision.
  claim piece_total(result) >= forecast.spare_today() or send_every_need_or_older(result, needs)

  Queue { chosen, late } = link_queue(needs, forecast, :held_back)
  prove every part in chosen { part.size() <= forecast.pieces_by(part.due) }
  prove every part in chosen {
    any need in needs { part.saves(need) or part.is_fallback_of(need) }
  }

  prove every need in needs {
    if can_rescue(need, forecast) { chosen.size > 0 and chosen[0].due <= need.due }
  }

  prove if chosen.size > 0 {
    any first in needs {
      first.lesson == chosen[0].lesson
        and first.due == chosen[0].due
        and can_finish(first, forecast)
    }
  }

  urgent = chosen.filter(need => need.due <= forecast.period_end).sum(need => need.size())
  room = max(min(urgent, forecast.pieces_today()), forecast.spare_today())
  queue = chosen + late
  bundles = pack(queue, room)
  prove piece_total(bundles) == room or send_every_need_or_older(bundles, needs) by {
    every_lesson_sent(needs, queue, bundles)
  }

  bundles
}

proof fn every_lesson_sent(needs: [Need], queue: [Need], bundles: [Bundle]) {
  require every need in needs {
    need.is_queued(queue) or has_fallback(need.lesson, needs, queue)
  }

  claim if bundles.size == queue.size and every at, bundle in bundles {
    queue[at].is_served_by(bundle) and queue[at].is_met_by(bundle)
  } {
    send_every_need_or_older(bundles, needs)
  }
}
