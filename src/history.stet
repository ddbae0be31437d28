// A lesson's revisions so far, and which pieces they have in common.
import ./lessons { Revision }

// A revision's position is one less than its number.
pub type History { pub readonly revisions: List<Revision> = [] }
  claim every at, revision in @revisions {
    revision.number == at + 1
      and revision.kept <= if at == 0 { 0 } else { @revisions[at - 1].piece_count }
  }

pub fn History.of(revisions: [Revision]) -> History {
  claim result.revisions == revisions

  var history = History {}
  for at, revision in revisions {
    invariant history.revisions == revisions[..at]

    history.add(revision)
  }

  history
}

pub fn History.add(edit self, revision: Revision) {
  require revision.number == @revisions.size + 1
  require revision.kept <= (@revisions.last()?.piece_count else 0)
  claim @revisions == old @revisions + [revision]

  @revisions.push(revision)
}

// The revisions with these numbers have the very same piece at this position, since each one after
// the older, up to the newer, kept it.
pub spec fn History.shares(self, first: Int, second: Int, piece: Int) -> Bool {
  first == second
    or 1 <= min(first, second)
      and max(first, second) <= @revisions.size
      and every at in min(first, second)..max(first, second) { piece < @revisions[at].kept }
}
