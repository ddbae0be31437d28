import bitset { BitSet }
import ./inventory { Stock }
import ./meter { divide_cap }

const maps = LessonId(0)
const first = Revision { number: 1, published: 1, piece_count: 4 }
const second = Revision { number: 2, published: 2, piece_count: 4 }

// The link carries two pieces a day, and the family needs four.
fn account_with(due: Day, cap: ByteCount = 1000) -> Account {
  routes = Routes { piece_bytes: 10, link_bytes_per_day: 25, days_allowed_for_post: 10 }
  var account = Account(routes, divide_cap(cap, 30, 0).school)
  account.assign(maps, first, due)
  account
}

fn holding(written: Day, pieces: [Size]) -> Inventory {
  Inventory { written, lessons: Map.of_pairs([(maps, Stock.partial(first, BitSet.of(pieces)))]) }
}

fn bundle(revision: Revision, take pieces: List<Size>) -> Bundle {
  Bundle { lesson: maps, revision, pieces }
}

test "a piece that the next check-in doesn't show is sent again" {
  var account = account_with(9)
  expect account.answer_check_in(1) == [bundle(first, [0, 1])]

  account.hear_check_in(holding(2, [1]))
  expect account.answer_check_in(2) == [bundle(first, [0, 2])]
  expect account.meter.left(2) == 960
}

test "a revision starts again from its first piece" {
  var account = account_with(9)
  account.hear_check_in(holding(2, [0, 1, 2]))
  account.assign(maps, second, due: 9)
  expect account.answer_check_in(2) == [bundle(second, [0, 1])]
}

test "nothing is sent that the cap can't pay for" {
  var account = account_with(40, cap: 19)
  expect account.answer_check_in(1) == [bundle(first, [0])]
  expect account.answer_check_in(2).is_empty()
}

// With this cap the link could bring the lesson, but not easily.
const tight_cap = 60

test "the link leaves alone what a parcel will bring on time" {
  var account = account_with(11, cap: tight_cap)
  expect account.load_drive(1, 0, 39) == [bundle(first, [0, 1, 2])]
  expect account.answer_check_in(1) == [bundle(first, [3])]
}

test "the link rescues what a parcel would bring a day too late" {
  var account = account_with(10, cap: tight_cap)
  _ = account.load_drive(1, 0, 40)
  expect account.answer_check_in(1) == [bundle(first, [0, 1])]
}

test "a parcel is missing once a check-in on its last day doesn't show its pieces" {
  var account = account_with(20, cap: tight_cap)
  _ = account.load_drive(1, 7, 40)
  account.hear_check_in(holding(10, []))
  expect account.review_parcels(10).is_empty() and account.answer_check_in(10).is_empty()

  account.hear_check_in(holding(11, []))
  expect account.review_parcels(11) == [7]
  expect account.answer_check_in(11) == [bundle(first, [0, 1])]
}

test "with no check-ins, a parcel is missing once its drive should have been back" {
  var account = account_with(40)
  _ = account.load_drive(1, 7, 40)
  for _ in 1..=20 { account.begin_day() }
  expect account.review_parcels(20).is_empty() and account.drive_rank(20) is none
  expect account.review_parcels(21) == [7] and account.drive_rank(21)?.due == 40
}

test "a parcel that has arrived or been revised is forgotten, and isn't missing" {
  var account = account_with(40)
  _ = account.load_drive(1, 0, 20)
  account.learn(holding(11, [0, 1]))
  expect account.review_parcels(21).is_empty() and account.manifests.size == 0

  _ = account.load_drive(21, 0, 20)
  account.assign(maps, second, due: 40)
  expect account.review_parcels(41).is_empty() and account.manifests.size == 0
}

test "an old inventory on a returned drive doesn't undo a newer check-in" {
  var account = account_with(20)
  account.hear_check_in(holding(9, [0, 1, 2]))
  account.learn(holding(4, [0]))
  expect account.answer_check_in(9) == [bundle(first, [3])]
}

test "the mail takes over from a link that has been silent for five days" {
  var account = account_with(40)
  for _ in 1..=3 { account.begin_day() }
  account.hear_check_in(holding(3, []))
  for _ in 4..=7 { account.begin_day() }
  expect account.drive_rank(7) is none

  account.begin_day()
  expect account.drive_rank(8)?.due == 40
}

test "the link backs up each lesson that's due before a replacement parcel could come" {
  var account = account_with(20)
  account.assign(LessonId(1), first, due: 20)
  account.assign(LessonId(2), first, due: 21)
  expect account.load_drive(1, 0, 120).size == 3
  expect account.needs().map(need => Int(need.lesson)) == [0, 1]
}

test "a late lesson that's in several parcels is expected with the last of them" {
  var account = account_with(5, cap: 0)
  _ = account.load_drive(1, 0, 20)
  _ = account.load_drive(3, 1, 20)
  expect account.needs().map(need => need.post_arrives) == [13]
}

const large_second = Revision { number: 2, published: 2, piece_count: 40 }

test "an older revision is finished only if some of it has been received" {
  var account = account_with(9)
  account.assign(maps, large_second, due: 9)
  account.hear_check_in(holding(2, []))
  expect account.answer_check_in(2) == [bundle(large_second, [0, 1])]

  account.hear_check_in(holding(3, [1]))
  expect account.answer_check_in(3) == [bundle(first, [0, 2])]
}

test "the link finishes an older revision even though a parcel should bring that on time" {
  var account = account_with(11, cap: tight_cap)
  account.hear_check_in(holding(1, [0]))
  expect account.load_drive(1, 0, 40) == [bundle(first, [1, 2, 3])]

  account.assign(maps, large_second, due: 11)
  expect account.answer_check_in(2) == [bundle(first, [1, 2])]
}

test "an older revision is left unfinished if a parcel should bring the newest on time" {
  var account = account_with(11)
  account.hear_check_in(holding(1, [0, 1, 2]))
  account.assign(maps, large_second, due: 11)
  expect account.load_drive(1, 0, 1000).map(each => each.revision) == [large_second]
  expect account.answer_check_in(1).is_empty()
}

const correction = Revision { number: 2, published: 2, piece_count: 4, kept: 3 }

fn holding_all(written: Day, revision: Revision) -> Inventory {
  Inventory { written, lessons: Map.of_pairs([(maps, Stock.whole(revision))]) }
}

test "a correction needs its new pieces, and only those kept ones that the family lacks" {
  var account = account_with(9)
  account.assign(maps, correction, due: 9)
  account.hear_check_in(holding(2, [0, 2, 3]))
  expect account.answer_check_in(2) == [bundle(correction, [1, 3])]

  account.hear_check_in(holding_all(3, first))
  expect account.answer_check_in(3) == [bundle(correction, [3])]
}

test "an inventory from several corrections back counts for what every one of them kept" {
  (kept_by_second, kept_by_third) = each((1, 3), (3, 1))
  third = Revision { number: 3, published: 3, piece_count: 5, kept: kept_by_third }
  var account = account_with(9)
  account.hear_check_in(holding_all(1, first))
  account.assign(maps, Revision { ..correction, kept: kept_by_second }, due: 9)
  account.assign(maps, third, due: 9)
  expect account.load_drive(1, 0, 1000) == [bundle(third, [1, 2, 3, 4])]
}

test "a correction of an ordinary revision has nothing of the one before that" {
  third = Revision { number: 3, published: 3, piece_count: 4, kept: 3 }
  var account = account_with(9)
  account.hear_check_in(holding_all(1, first))
  account.assign(maps, second, due: 9)
  account.assign(maps, third, due: 9)
  expect account.load_drive(1, 0, 1000) == [bundle(third, [0, 1, 2, 3])]
}

test "a parcel is still trusted with the pieces that a correction keeps" {
  var account = account_with(20, cap: tight_cap)
  _ = account.load_drive(1, 7, 40)
  account.assign(maps, correction, due: 20)
  expect account.review_parcels(2).is_empty() and account.manifests.size == 1
  expect account.answer_check_in(2) == [bundle(correction, [3])]
  expect account.load_drive(2, 8, 40) == [bundle(correction, [3])]
}

test "a parcel's kept pieces are still backed up, after the correction's new ones" {
  var account = account_with(20)
  _ = account.load_drive(1, 7, 40)
  account.assign(maps, correction, due: 20)
  expect account.needs().map(need => need.backed_up.list()) == [[0, 1, 2]]
  expect account.answer_check_in(2) == [bundle(correction, [3, 0])]
}

test "a missing parcel's kept pieces go again, and its replaced ones don't" {
  shorter = Revision { number: 2, published: 2, piece_count: 3, kept: 2 }
  var account = account_with(20, cap: tight_cap)
  _ = account.load_drive(1, 7, 40)
  account.assign(maps, shorter, due: 20)
  account.hear_check_in(Inventory {
    written: 11,
    lessons: Map.of_pairs([(maps, Stock.partial(shorter, BitSet.of([2])))]),
  })

  expect account.review_parcels(11) == [7]
  expect account.load_drive(11, 8, 40) == [bundle(shorter, [0, 1])]
}

test "a parcel whose pieces were all replaced isn't waited for, raced or missed" {
  var account = account_with(5, cap: 0)
  _ = account.load_drive(1, 0, 30)
  expect account.load_drive(3, 1, 30) == [bundle(first, [3])]

  account.assign(maps, correction, due: 5)
  expect account.needs().map(need => (need.in_post.list(), need.post_arrives)) == [([0, 1, 2], 11)]
  expect account.review_parcels(23) == [0]
}

test "a lesson is an update if it's revised once its unit has begun, and the inventory is whole" {
  (published, is_update) = each((9, false), (10, true))
  var account = account_with(9, cap: 0)
  account.hear_check_in(holding_all(5, first))
  account.assign(maps, Revision { ..second, published }, due: 9)
  expect account.drive_rank(10) == Rank { is_update, due: 9 }
}

test "a lesson isn't an update if the inventory names a partial revision, or none" {
  revised_late = Revision { ..second, published: 10 }
  var account = account_with(9, cap: 0)
  account.assign(maps, revised_late, due: 9)
  expect account.drive_rank(10)?.is_update == false

  account.hear_check_in(holding_all(11, first))
  expect account.drive_rank(11)?.is_update == true

  // The first revision is still open, but this inventory can't show that.
  lessons = Map.of_pairs([(maps, Stock.partial(revised_late, BitSet.of([0])))])
  account.hear_check_in(Inventory { written: 12, lessons })
  expect account.drive_rank(12)?.is_update == false
}
