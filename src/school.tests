import ./account { Routes }
import ./lessons { LessonId, Revision }
import ./meter { divide_cap }

// A family with no link, and one lesson of ten pieces.
fn family_due(due: Day) -> Account {
  routes = Routes { piece_bytes: 1, link_bytes_per_day: 0, days_allowed_for_post: 10 }
  var account = Account(routes, divide_cap(0, 30, 0).school)
  account.assign(LessonId(0), Revision { number: 1, piece_count: 10 }, due)
  account
}

fn recipients(parcels: [Parcel]) -> List<Int> { parcels.map(parcel => parcel.family) }

test "scarce drives go to the earliest needs, and a returned drive to the next" {
  var school = School([family_due(50), family_due(20), family_due(30)], 2, 10)
  expect recipients(school.mail_drives(1)) == [1, 2]
  expect school.mail_drives(2).is_empty()

  school.take_back(2, 1, Inventory {})
  expect recipients(school.mail_drives(3)) == [0]
}

test "families with equal needs take turns, and no drive is mailed empty" {
  var school = School([family_due(20), family_due(20)], 9, 5)
  expect recipients(school.mail_drives(1)) == [0, 1, 0, 1]
}
