// What a family's computer has of one lesson, and the rule for when that lesson opens.
import bitset { BitSet }
import ./lessons { Revision }

pub type Shelf {
  pub readonly open: Revision? = none,
  // The pieces of the open revision, and of any newer ones that are still arriving.
  pub readonly held: Map<Revision, BitSet> = Map(),
}
  // The lesson is only ever open in a revision whose pieces are all here.
  claim if @open is some(revision) { @held.has(revision) and is_whole(@held, revision) }
  // No newer revision is ever whole and left shut.
  claim every revision, _ in @held {
    not (is_newer(revision, @open) and is_whole(@held, revision))
  }

pub fn Shelf.new() -> Shelf { Shelf {} }

pub spec fn holds(held: Map<Revision, BitSet>, revision: Revision, piece: Int) -> Bool {
  held.get(revision) is some(pieces) and pieces.has(piece)
}

spec fn is_whole(held: Map<Revision, BitSet>, revision: Revision) -> Bool {
  every piece in 0..revision.piece_count { holds(held, revision, piece) }
}

pub spec fn is_newer(revision: Revision, open: Revision?) -> Bool {
  if open is some(current) { revision.number > current.number } else { true }
}

// Saves pieces from either route. They may come twice, and in any order.
pub fn Shelf.store(edit self, revision: Revision, pieces: [Size]) {
  // Material that's no newer than the open revision changes nothing.
  claim if not is_newer(revision, old @open) { identical(self, old self) }

  // Anything else is saved, and opens just when it's whole.
  claim if is_newer(revision, old @open) {
    (every piece in pieces { holds(@held, revision, piece) })
      and @open == if is_whole(@held, revision) { some(revision) } else { old @open }
  }

  // No piece appears that wasn't delivered for that very revision.
  claim every other: Revision, piece: Size {
    if holds(@held, other, piece) {
      holds(old @held, other, piece) or (other == revision and pieces.has(piece))
    }
  }

  // A child never goes back to an older lesson, and no piece of anything as new is lost.
  claim if old @open is some(was) { @open is some(now) and now.number >= was.number }
  claim every other: Revision, piece: Size {
    if other.number >= revision.number and holds(old @held, other, piece) {
      holds(@held, other, piece)
    }
  }

  if @open is some(current) and revision.number <= current.number { return }

  edit saved = @held.get_or_insert(revision, BitSet.new())
  for at, piece in pieces {
    invariant every done in pieces[..at] { saved.has(done) }

    saved.add(piece)
  }

  if every piece in 0..revision.piece_count { saved.has(piece) } {
    @open = revision
    @held.retain((other, _) => other.number >= revision.number)
  }

  prove every other, _ in @held {
    if other != revision and is_whole(@held, other) { is_whole(old @held, other) }
  }
}
