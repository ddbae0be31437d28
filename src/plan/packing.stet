// Turns a queue of needs into bundles, for either route.
import ../lessons { Bundle, piece_total }
import ../need { Need, send_every_need }

// Takes pieces from the front of the queue until there's no more room.
pub fn pack(queue: [Need], room: Size) -> List<Bundle> {
  claim piece_total(result) <= room
  claim (result.size > 0) == (room > 0 and queue.size > 0)
  claim result.size <= queue.size and every at, bundle in result { queue[at].is_served_by(bundle) }

  // Only the last bundle can fall short of its need, and only if the room has run out.
  claim every at in 0..result.size - 1 { queue[at].is_met_by(result[at]) }
  claim piece_total(result) == room
    or (result.size == queue.size and every at, bundle in result { queue[at].is_met_by(bundle) })

  var bundles = List<Bundle>(), left = room
  for at, need in queue {
    invariant bundles.size == at
      and every done, bundle in bundles { queue[done].is_served_by(bundle) }

    invariant every done, bundle in bundles {
      queue[done].is_met_by(bundle) or (left == 0 and done == at - 1)
    }

    if left == 0 { break }
    pieces = need.next_pieces(left)
    left -= pieces.size
    bundles.push(Bundle { lesson: need.lesson, revision: need.revision, pieces })
  }

  bundles
}

pub proof fn whole_queue_sent(needs: [Need], queue: [Need], bundles: [Bundle]) {
  require every need in needs { need.is_queued(queue) }
  claim if bundles.size == queue.size and every at, bundle in bundles {
    queue[at].is_served_by(bundle) and queue[at].is_met_by(bundle)
  } {
    send_every_need(bundles, needs)
  }
}
