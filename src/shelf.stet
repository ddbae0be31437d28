// What a family's computer has of one lesson, and the rule for when that lesson opens.
import bitset { BitSet }
import ./history { History }
import ./lessons { Revision }

pub type Shelf {
  pub readonly open: Revision? = none,
  // Every revision up to the newest that anything has arrived for.
  pub readonly history: History = History.of([]),
  // The pieces of each of those, kept or new. Those older than the open one are emptied.
  pub readonly held: List<BitSet> = [],
}
  claim @held.size == @history.revisions.size
  // The lesson is only ever open in a revision whose pieces are all here.
  claim if @open is some(revision) {
    @history.revisions.get(revision.number - 1) == revision and is_whole(@held, revision)
  }
  // No newer revision is ever whole and left shut.
  claim every revision in @history.revisions {
    not (is_newer(revision, @open) and is_whole(@held, revision))
  }
  // A piece counts for every revision that has it, from the open one on.
  claim every source: Int, number: Int, piece: Int {
    if holds(@held, source, piece) and @history.shares(source, number, piece) {
      holds(@held, number, piece) == (number >= number_of(@open))
    }
  }

pub fn Shelf.new() -> Shelf { Shelf {} }

pub spec fn holds(held: [BitSet], number: Int, piece: Int) -> Bool {
  held.get(number - 1) is some(pieces) and pieces.has(piece)
}

pub spec fn is_whole(held: [BitSet], revision: Revision) -> Bool {
  every piece in 0..revision.piece_count { holds(held, revision.number, piece) }
}

// That piece of the revision is here, whichever revision it came for.
pub spec fn counts_for(held: [BitSet], history: History, number: Int, piece: Int) -> Bool {
  any source in 1..=held.size {
    holds(held, source, piece) and history.shares(source, number, piece)
  }
}

pub spec fn is_newer(revision: Revision, open: Revision?) -> Bool {
  if open is some(current) { revision.number > current.number } else { true }
}

pub fn number_of(open: Revision?) -> Int { open?.number else 0 }

// Saves pieces from either route, and returns those that weren't here. They may come twice, and in
// any order. `revisions` are the lesson's, up to the one that the pieces were sent for.
pub fn Shelf.store(edit self, revisions: [Revision], pieces: [Size]) -> BitSet {
  spec sent_for = revisions.size

  // Material that's no newer than the open revision changes nothing.
  claim if sent_for <= number_of(old @open) { identical(self, old self) and result.is_empty() }

  // Anything else is saved for every revision that has it, and for no other. No piece is lost of
  // the revision that's then open, or of a newer one.
  claim if sent_for > number_of(old @open) {
    every number: Int, piece: Size {
      holds(@held, number, piece)
        == (number >= number_of(@open)
          and (counts_for(old @held, @history, number, piece)
            or pieces.has(piece) and @history.shares(sent_for, number, piece)))
    }
  }

  claim @history.revisions
    == old @history.revisions + revisions[min(old @held.size, revisions.size)..]

  // A child never goes back to an older lesson.
  claim @open == old @open or @open is some(now) and is_newer(now, old @open)

  was_open = number_of(@open)
  if revisions.size <= was_open { return BitSet.new() }

  @learn(revisions[min(@held.size, revisions.size)..])
  var fresh = BitSet.of(pieces)
  fresh.remove_all(@held[revisions.size - 1])
  (first, last) = spread(edit @held, @history, revisions.size, fresh, was_open)

  // Only a revision that has just gained pieces can have become whole.
  prove every at, revision in @history.revisions {
    if at >= was_open and is_whole(@held, revision) { first - 1 <= at < last }
  }

  newer = @history.revisions[max(was_open, first - 1)..last]
  whole = newer.last_where(each => has_all_of(each, @held[each.number - 1]))
  prove every at, revision in @history.revisions {
    if at >= was_open and is_whole(@held, revision) { at < number_of(whole) }
  }

  if whole is some(newest) {
    @open = newest
    drop_between(edit @held, was_open, newest.number)
  }

  fresh
}

// Lists revisions that are new to this computer, each with the kept pieces that are here.
fn Shelf.learn(edit self, revisions: [Revision]) {
  claim @open == old @open and @history.revisions == old @history.revisions + revisions
  claim every number: Int, piece: Int {
    holds(@held, number, piece)
      == (number >= number_of(@open) and counts_for(old @held, @history, number, piece))
  }

  spec known = @held.size
  for at, revision in revisions {
    invariant @open == old @open and @history.revisions == old @history.revisions + revisions[..at]
    invariant @held.size == known + at
    invariant every number: Int, piece: Int {
      holds(@held, number, piece)
        == if number <= known {
          holds(old @held, number, piece)
        } else {
          holds(old @held, known, piece) and @history.shares(known, number, piece)
        }
    }

    @history.add(revision)
    @held.push(if @held.last() is some(before) { kept_by(revision, before) } else { BitSet.new() })
  }
}

// Given some pieces of the revision just before this one, returns those that this one has too.
fn kept_by(revision: Revision, pieces: BitSet) -> BitSet {
  claim every piece: Int {
    result.has(piece) == (pieces.has(piece) and piece < revision.kept)
  }

  var kept = BitSet.new().complement(revision.kept)
  kept.retain_all(pieces)
  kept
}

// Adds pieces that were sent for one revision to every revision that has them, from `oldest` on.
// Returns the numbers of the first and the last of those.
fn spread(
  edit held: List<BitSet>,
  history: History,
  sent_for: Int,
  pieces: BitSet,
  oldest: Int,
) -> (Int, Int) {
  proved require held.size == history.revisions.size
    and oldest <= sent_for
    and 1 <= sent_for <= held.size
  claim held.size == old held.size
  claim every number: Int, piece: Int {
    holds(held, number, piece)
      == (holds(old held, number, piece)
        or number >= oldest and pieces.has(piece) and history.shares(sent_for, number, piece))
  }

  claim 1 <= result.0 <= sent_for <= result.1 <= held.size
  claim every number: Int, piece: Int {
    result.0 <= number <= result.1 or holds(held, number, piece) == holds(old held, number, piece)
  }

  held[sent_for - 1].add_all(pieces)

  var shared = copy pieces, first = sent_for, last = sent_for
  for at in reverse max(oldest, 1)..sent_for {
    invariant every piece: Int {
      shared.has(piece) == (pieces.has(piece) and history.shares(sent_for, at, piece))
    }

    invariant every number: Int, piece: Int {
      holds(held, number, piece)
        == (holds(old held, number, piece)
          or at <= number <= sent_for
            and pieces.has(piece)
            and history.shares(sent_for, number, piece))
    }

    shared = kept_by(history.revisions[at], shared)
    if shared.is_empty() { break }
    held[at - 1].add_all(shared)
    first = at
  }

  shared = pieces
  for at in sent_for..held.size {
    invariant every piece: Int {
      shared.has(piece) == (pieces.has(piece) and history.shares(sent_for, at, piece))
    }

    invariant every number: Int, piece: Int {
      holds(held, number, piece)
        == (holds(old held, number, piece)
          or oldest <= number <= at
            and pieces.has(piece)
            and history.shares(sent_for, number, piece))
    }

    shared = kept_by(history.revisions[at], shared)
    if shared.is_empty() { break }
    held[at].add_all(shared)
    last = at + 1
  }

  (first, last)
}

// Empties the revisions from the number `first` up to but not including `end`.
fn drop_between(edit held: List<BitSet>, first: Int, end: Int) {
  claim held.size == old held.size
  claim every number: Int, piece: Int {
    holds(held, number, piece) == (holds(old held, number, piece) and not (first <= number < end))
  }

  for dropped in max(first, 1)..end { held[dropped - 1] = BitSet.new() }
}

fn has_all_of(revision: Revision, pieces: BitSet) -> Bool {
  claim result == every piece in 0..revision.piece_count { pieces.has(piece) }

  pieces.complement(revision.piece_count).is_empty()
}
