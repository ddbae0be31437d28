import ./account { Routes }
import ./inventory { Stock }
import ./lessons { LessonId, Revision }
import ./meter { divide_cap }

// A family with no link, and one lesson of ten pieces.
fn family_due(due: Day) -> Account {
  routes = Routes { piece_bytes: 1, link_bytes_per_day: 0, days_allowed_for_post: 10 }
  var account = Account(routes, divide_cap(0, 30, 0).school)
  account.assign(LessonId(0), Revision { number: 1, published: 1, piece_count: 10 }, due)
  account
}

fn recipients(parcels: [Parcel]) -> List<Int> { parcels.map(parcel => parcel.family) }

test "scarce drives go to the earliest needs, and a returned drive to the next" {
  var school = School([family_due(50), family_due(20), family_due(30)], 2, 10)
  expect recipients(school.mail_drives(1)) == [1, 2]
  expect school.mail_drives(2).is_empty()

  expect school.take_back(2, DriveId { number: 1, generation: 0 }, Inventory {})
  expect recipients(school.mail_drives(3)) == [0]
}

test "families with equal needs take turns, and no drive is mailed empty" {
  var school = School([family_due(20), family_due(20)], 9, 5)
  expect recipients(school.mail_drives(1)) == [0, 1, 0, 1]
}

test "an old drive that turns up doesn't free the one that replaced it" {
  var school = School([family_due(20), family_due(30), family_due(40)], 1, 10, replace_after: 0)
  [first] = school.mail_drives(1) else panic("there's one drive")
  expect school.replace_drives(21) == [Replacement { drive: 0, family: 0 }]

  [second] = school.mail_drives(21) else panic("there's one drive")
  expect not school.take_back(first.family, first.drive, Inventory {})
  expect school.mail_drives(22).is_empty()

  expect school.take_back(second.family, second.drive, Inventory {})
  expect recipients(school.mail_drives(23)) == [2]
}

test "the school still reads the inventory on a drive that it has replaced" {
  var school = School([family_due(20)], 1, 10, replace_after: 0)
  [parcel] = school.mail_drives(1) else panic("there's one drive")
  expect school.accounts[0].review_parcels(21) == [0] and school.replace_drives(21).size == 1

  lessons = Map.of_pairs([(LessonId(0), Stock.whole(parcel.load[0].revision))])
  expect not school.take_back(0, parcel.drive, Inventory { written: 12, lessons })
  expect school.mail_drives(22).is_empty()
}
