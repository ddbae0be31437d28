// What a family needs of one lesson, and the words that the plans' claims use for it.
import bitset { BitSet }
import ./lessons { Bundle, Day, LessonId, Revision, has_piece }

// All the pieces that the family lacks of a revision that it has partly received.
pub data Unfinished { revision: Revision, pieces: BitSet } where pieces.count() > 0

// Pieces of a lesson that the family lacks, and that no parcel can be trusted to bring on time.
pub data Need {
  lesson: LessonId,
  revision: Revision,
  due: Day,         // the last day that's on time
  is_update: Bool,  // the lesson was revised too late, for a family that has a whole revision
  pieces: BitSet,
  in_post: BitSet = BitSet.new(),    // those of the pieces that are in a parcel all the same
  post_arrives: Day = 0,             // when the last such parcel should have come
  backed_up: BitSet = BitSet.new(),  // those in the post that should come on time
  older: Unfinished? = none,         // to fall back on, if this revision can't be on time
} where pieces.count() > 0 and pieces.has_all(in_post) and in_post.has_all(backed_up)

// No lesson is listed twice.
pub spec fn are_distinct(needs: [Need]) -> Bool {
  every later in 0..needs.size {
    every earlier in 0..later { needs[earlier].lesson != needs[later].lesson }
  }
}

pub spec fn Need.is_among(self, needs: [Need]) -> Bool {
  any need in needs { identical(need, self) }
}

pub fn Need.size(self) -> Size { @pieces.count() }

pub spec fn Need.is_unposted(self, piece: Int) -> Bool {
  @pieces.has(piece) and not @in_post.has(piece)
}

pub spec fn Need.is_all_posted(self) -> Bool {
  every piece: Int { not @is_unposted(piece) }
}

pub spec fn Need.is_part_of(self, whole: Need) -> Bool {
  @lesson == whole.lesson and @revision == whole.revision and every piece: Int {
    if @pieces.has(piece) { whole.pieces.has(piece) }
  }
}

// The queue has all of this need's pieces that aren't in a parcel.
pub spec fn Need.is_queued(self, queue: [Need]) -> Bool {
  opaque
  @is_all_posted() or any queued in queue {
    queued.lesson == @lesson and queued.revision == @revision and every piece: Int {
      if @is_unposted(piece) { queued.pieces.has(piece) }
    }
  }
}

// Each of the need's pieces is in a parcel already, or else in the bundles.
pub spec fn Need.is_sent_in(self, bundles: [Bundle]) -> Bool {
  every piece: Size {
    if @is_unposted(piece) { has_piece(bundles, @lesson, @revision, piece) }
  }
}

pub spec fn send_every_need(bundles: [Bundle], needs: [Need]) -> Bool {
  every need in needs { need.is_sent_in(bundles) }
}

// The same, but a lesson's newest revision may wait if the bundles finish an older one.
pub spec fn send_every_need_or_older(bundles: [Bundle], needs: [Need]) -> Bool {
  every need in needs {
    need.is_sent_in(bundles) or finish_older(bundles, needs, need.lesson)
  }
}

spec fn finish_older(bundles: [Bundle], needs: [Need], lesson: LessonId) -> Bool {
  any need in needs {
    need.lesson == lesson and need.older is some(older) and every piece: Size {
      if older.pieces.has(piece) { has_piece(bundles, lesson, older.revision, piece) }
    }
  }
}

// The bundle has only pieces of this need, and none of them twice.
pub spec fn Need.is_served_by(self, bundle: Bundle) -> Bool {
  bundle.lesson == @lesson
    and bundle.revision == @revision
    and has_no_repeats(bundle.pieces)
    and every piece in bundle.pieces { @pieces.has(piece) }
}

pub spec fn Need.is_met_by(self, bundle: Bundle) -> Bool {
  every piece: Size {
    if @pieces.has(piece) { bundle.pieces.has(piece) }
  }
}

pub spec fn is_earliest_first(needs: [Need]) -> Bool {
  every later in 0..needs.size {
    every earlier in 0..later { needs[earlier].due <= needs[later].due }
  }
}

pub spec fn pieces_due_by(needs: [Need], day: Day) -> Int {
  needs.filter(need => need.due <= day).sum(need => need.size())
}

// Like `pieces_due_by`, but leaves out the backups.
pub spec fn unbacked_due_by(needs: [Need], day: Day) -> Int {
  needs.filter(need => need.due <= day).sum(need => need.unbacked_size())
}

pub spec fn has_no_repeats(pieces: [Size]) -> Bool {
  every later in 0..pieces.size {
    every earlier in 0..later { pieces[earlier] != pieces[later] }
  }
}

// A need of the same lesson for just these pieces, with none in the post and nothing to fall back
// on.
fn Need.with_only(self, revision: Revision, take pieces: BitSet) -> Need {
  Need { lesson: @lesson, revision, due: @due, is_update: @is_update, pieces }
}

// The part of the need that isn't in any parcel.
pub fn Need.unposted(self) -> Need? {
  claim if result is some(rest) {
    rest.lesson == @lesson
      and rest.revision == @revision
      and rest.due == @due
      and rest.is_update == @is_update
      and rest.backed_up.is_empty()
      and rest.older is none
      and every piece: Int { rest.pieces.has(piece) == @is_unposted(piece) }
  } else {
    every piece: Int { not @is_unposted(piece) }
  }

  var pieces = copy @pieces
  pieces.remove_all(@in_post)
  if pieces.is_empty() { return none }
  @with_only(@revision, pieces)
}

pub spec fn Need.is_unposted_part_of(self, whole: Need) -> Bool {
  @lesson == whole.lesson
    and @revision == whole.revision
    and @due == whole.due
    and @is_update == whole.is_update
    and every piece: Int { @pieces.has(piece) == whole.is_unposted(piece) }
}

// The part of the need that no parcel should bring on time, if a parcel should bring the rest.
pub fn Need.unbacked(self) -> Need? {
  claim if result is some(rest) {
    rest.lesson == @lesson
      and rest.revision == @revision
      and rest.due == @due
      and rest.is_update == @is_update
      and every piece: Int {
        rest.pieces.has(piece) == (@pieces.has(piece) and not @backed_up.has(piece))
      }
  } else {
    @backed_up.is_empty() or @backed_up.has_all(@pieces)
  }

  claim if @backed_up.is_empty() { result is none }

  if @backed_up.is_empty() { return none }

  var pieces = copy @pieces, in_post = copy @in_post
  pieces.remove_all(@backed_up)
  if pieces.is_empty() { return none }
  in_post.remove_all(@backed_up)
  Need { ..@with_only(@revision, pieces), in_post, post_arrives: @post_arrives }
}

// The number of pieces that no parcel should bring on time.
pub fn Need.unbacked_size(self) -> Size {
  claim if result == 0 { @is_all_posted() }

  if @backed_up.is_empty() { @size() } else { @unbacked()?.size() else 0 }
}

// What the link has to bring to finish the older revision, whatever is in the post.
pub fn Need.fallback(self) -> Need? {
  older = try @older
  @with_only(older.revision, older.pieces)
}

pub spec fn Need.is_fallback_of(self, newest: Need) -> Bool {
  newest.fallback() is some(older) and identical(self, older)
}

pub spec fn Need.fallback_fits(self, room: Int) -> Bool {
  @older is some(older) and older.pieces.count() <= room
}

// With room for this many pieces, the link can save the lesson, alone or with a parcel's help.
pub spec fn Need.fits(self, room: Int) -> Bool {
  @size() <= room or @unbacked() is some(rest) and rest.size() <= room
}

// Bringing this on time is enough to save the lesson.
pub spec fn Need.saves(self, whole: Need) -> Bool {
  identical(self, whole) or whole.unbacked() is some(rest) and identical(self, rest)
}

// Returns the whole need if there's room for it, or else relies on the post for what it should
// bring on time.
pub fn Need.part_within(self, room: Int) -> Need? {
  claim (result is not none) == @fits(room)
  claim if result is some(part) {
    part.size() <= room and part.saves(self) and (@size() > room or identical(part, self))
  }

  if @size() <= room { return self }
  rest = try @unbacked()
  if rest.size() <= room { rest } else { none }
}

// Returns the pieces to send next. Those in the post go last, since they may yet arrive that way.
pub fn Need.next_pieces(self, limit: Size) -> List<Size> {
  claim result.size <= limit
  claim has_no_repeats(result) and every piece in result { @pieces.has(piece) }
  claim result.size == limit or every piece: Size {
    if @pieces.has(piece) { result.has(piece) }
  }

  var chosen = List<Size>()
  if @unposted() is some(rest) { fill_from(rest.pieces, edit chosen, limit) }
  fill_from(@in_post, edit chosen, limit)
  chosen
}

fn fill_from(pieces: BitSet, edit chosen: List<Size>, limit: Size) {
  proved require has_no_repeats(chosen) and every piece in chosen { not pieces.has(piece) }
  claim chosen.size <= max(limit, old chosen.size)
  claim (old chosen).is_prefix_of(chosen) and has_no_repeats(chosen)
  claim every piece in chosen[old chosen.size..] { pieces.has(piece) }
  claim chosen.size >= limit or every piece: Size {
    if pieces.has(piece) { chosen.has(piece) }
  }

  for next in pieces.iter() {
    invariant every piece in chosen[old chosen.size..] {
      pieces.has(piece) and not _rest.has(piece)
    }

    invariant every piece: Size {
      if pieces.has(piece) and not _rest.has(piece) { chosen.has(piece) }
    }

    if chosen.size >= limit { return }
    chosen.push(next)
  }
}
