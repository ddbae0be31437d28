// A lesson's revisions so far, and which pieces they have in common.
import ./lessons { Revision }

// A revision's position is one less than its number.
pub type History { pub readonly revisions: List<Revision> = [] }
  claim every at, revision in @revisions {
    revision.number == at + 1
      and revision.kept <= if at == 0 { 0 } else { @revisions[at - 1].piece_count }
  }

pub fn History.of(revisions: [Revision]) -> History {
  claim result.revisions == revisions

  var history = History {}
  for revision in revisions { history.add(revision) }

  history
}

pub fn History.add(edit self, revision: Revision) {
  require revision.number == @revisions.size + 1
  require revision.kept <= (@revisions.last()?.piece_count else 0)
  claim @revisions == old @revisions + [revision]

  @revisions.push(revision)
}

// The revisions with these numbers have the very same piece at this position, since each one after
// the older, up to the newer, kept it.
pub spec fn History.shares(self, first: Int, second: Int, piece: Int) -> Bool {
  first == second
    or 1 <= min(first, second)
      and max(first, second) <= @revisions.size
      and every at in min(first, second)..max(first, second) { piece < @revisions[at].kept }
}

// Returns how many of its first pieces `revision` shares with the one that has this number.
pub fn History.shared_count(self, number: Int, revision: Revision) -> Size {
  claim result <= revision.piece_count
  claim every piece in 0..revision.piece_count {
    (piece < result) == @shares(number, revision.number, piece)
  }

  older = min(number, revision.number)
  newer = max(number, revision.number)
  if older == newer { return revision.piece_count }
  if older < 1 or newer > @revisions.size { return 0 }

  var count = revision.piece_count
  for at in older..newer {
    count = min(count, @revisions[at].kept)
    if count == 0 { break }
  }

  count
}
