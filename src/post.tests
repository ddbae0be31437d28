import ./scenario { Holdup }

const trips = 2000

fn empty_parcel(number: Int) -> Parcel {
  Parcel { family: 0, drive: DriveId { number, generation: 0 }, load: [] }
}

// Mails many drives on day 1, and returns the days on which those that weren't lost arrive.
fn days_out(terms: Mail) -> List<Day> {
  var post = Post(terms, random.new(1)), survivors = 0
  for drive in 0..trips {
    if post.send(1, empty_parcel(drive)) { survivors += 1 }
  }

  days = post.delivered(999).map(delivery => delivery.arrives)
  if days.size != survivors { panic("a drive arrives just when `send` says that it will") }
  days
}

// The same, for drives that the family mails back on day 1.
fn days_back(terms: Mail) -> List<Day> {
  var post = Post(terms, random.new(1)), survivors = 0
  for drive in 0..trips {
    delivery = Delivery { number: drive + 1, arrives: 1, parcel: empty_parcel(drive) }
    if post.send_back(1, delivery, Inventory {}) { survivors += 1 }
  }

  days = post.collect_returns(999).map(each => each.arrives)
  if days.size != survivors {
    panic("a drive arrives just when `send_back` says that it will")
  }

  days
}

test "a trip takes its usual days and up to extra_days more, each about as often" {
  terms = Mail { days: 10, extra_days: 3 }
  days = each(days_out(terms), days_back(terms))
  expect Set.of(days) == Set.of([11, 12, 13, 14])
  expect [11, 12, 13, 14].all(day => 430 <= days.count(other => other == day) <= 570)
}

test "loss_percent loses that share of the trips, each way" {
  for (loss_percent, least, most) in [
    (0, 2000, 2000),
    (1, 1960, 1995),
    (30, 1330, 1470),
    (100, 0, 0),
  ] {
    terms = Mail { loss_percent }
    expect least <= days_out(terms).size <= most
    expect least <= days_back(terms).size <= most
  }
}

test "a parcel's fate follows its number, and its delays add up" {
  delayed = [Holdup { parcel: 3, days: 4 }, Holdup { parcel: 3, days: 1 }]
  var post = Post(Mail { days: 10, lost: [1], lost_returning: [2], delayed }, random.new(1))
  expect not post.send(1, empty_parcel(7))
  expect post.send(1, empty_parcel(8)) and post.send(1, empty_parcel(9))
  expect [10, 11, 15, 16].map(day => post.delivered(day).size) == [0, 1, 1, 2]

  [second, third] = post.delivered(16) else panic("two parcels have come")
  expect not post.send_back(16, second, Inventory {}) and post.send_back(16, third, Inventory {})
  expect post.delivered(16).is_empty() and post.collect_returns(25).is_empty()
  expect post.collect_returns(26).map(each => each.drive.number) == [9]
  expect post.collect_returns(27).is_empty()
}
