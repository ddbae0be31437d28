// The rules that the school's node follows to share its drives among the families.
import ./account { Account }
import ./inventory { Inventory }
import ./lessons { Bundle, ByteCount, Day, piece_total }
import ./plan/ranking { Rank }
import ./pool { DriveCount, DriveId, Loan, Pool, Replacement }

// A family's number is its position in `accounts`.
pub type School { pub accounts: List<Account>, pub readonly pool: Pool, drive_bytes: ByteCount }

pub fn School.new(
  take accounts: List<Account>,
  drives: DriveCount,
  drive_bytes: ByteCount,
  replace_after: Int? = none,
) -> School {
  School { accounts, pool: Pool(drives, replace_after), drive_bytes }
}

pub data Parcel { family: Int, drive: DriveId, load: List<Bundle> }

spec fn School.can_hold(self, parcel: Parcel) -> Bool {
  @accounts.get(parcel.family) is some(account)
    and piece_total(parcel.load) * account.routes.piece_bytes <= @drive_bytes
}

spec fn School.has_timed(self, parcel: Parcel, today: Day) -> Bool {
  @pool.generations.get(parcel.drive.number) == parcel.drive.generation
    and @pool.loans.get(parcel.drive.number) is some(some(loan))
    and @accounts.get(parcel.family) is some(account)
    and loan.back_by == today + 2 * account.routes.days_allowed_for_post
}

// Neither end of a link may forget what it has spent, and mailing spends nothing.
spec fn have_same_meters(was: [Account], now: [Account]) -> Bool {
  now.size == was.size
    and every family, account in now { identical(account.meter, was[family].meter) }
}

// Mails drives for as long as there are any, each to the family whose `Request` comes first.
pub fn School.mail_drives(edit self, today: Day) -> List<Parcel> {
  // Each parcel is on a drive that was at the school, and no two are on the same one.
  claim every at, parcel in result {
    (old @pool.loans).get(parcel.drive.number) is some(none)
      and every earlier in result[..at] { earlier.drive.number != parcel.drive.number }
  }

  // Those drives are now on loan to their families, and the others are where they were.
  claim @pool.loans.size == old @pool.loans.size
  claim every parcel in result {
    @pool.loans.get(parcel.drive.number) is some(some(loan)) and loan.family == parcel.family
  }

  claim every drive, loan in @pool.loans {
    loan == (old @pool.loans)[drive] or any parcel in result { parcel.drive.number == drive }
  }

  // A drive's time runs from today, and a parcel says which drive of that number it's on.
  claim @pool.generations == old @pool.generations
  claim every parcel in result { @has_timed(parcel, today) }

  claim every parcel in result { (old self).can_hold(parcel) }
  claim have_same_meters(old @accounts, @accounts)

  // No drive stays at the school while a family needs one.
  claim not @pool.has_free_drive()
    or every account in @accounts { account.drive_rank(today) is none }

  // Every drive leaves by `mail_drive`, which only serves the need that comes first.
  claim never uses Pool.lend except [School.mail_drive]
  claim never uses Account.load_drive except [School.mail_drive]

  var parcels = List<Parcel>()
  if not @pool.has_free_drive() { return parcels }

  // The pool may be large, so it's only counted on a day when a drive is mailed.
  ranks = @accounts.map(account => account.drive_rank(today))
  if ranks.all(rank => rank is none) { return parcels }
  away = @pool.away_by_family(today)

  var requests = List.filled_by(ranks.size, family => {
    ranks[family].map(rank => @request(family, rank, away.get(family) else 0, today))
  })

  while requests.filter_map(request => request).min() is some(Request { family, drives_away, .. }) {
    invariant every at, request in requests {
      if request is some(asked) {
        asked.family == at and @accounts[at].drive_rank(today) == asked.rank
      } else {
        @accounts[at].drive_rank(today) is none
      }
    }

    invariant every parcel in parcels {
      @pool.loans.get(parcel.drive.number) is some(some(loan)) and loan.family == parcel.family
    }

    parcels.push(@mail_drive(family, today) else break)
    requests[family] = @accounts[family].drive_rank(today)
      .map(rank => @request(family, rank, drives_away + 1, today))
  }

  parcels
}

// Returns none if all the drives are away.
fn School.mail_drive(edit self, family: Int, today: Day) -> Parcel? {
  // A drive never goes to one family while another needs one for a lesson that comes earlier.
  proved require @accounts[family].drive_rank(today) is some(won) and every other in @accounts {
    if other.drive_rank(today) is some(rank) { not rank.comes_before(won) }
  }

  // It carries the lesson that won it, or as much as fits.
  claim if result is some(parcel) {
    (old @accounts)[family].is_answered_by(parcel.load, today, @drive_bytes)
  }

  edit account = @accounts[family]
  drive = try @pool.lend(Loan { family, back_by: account.back_by(today) })
  Parcel { family, drive, load: account.load_drive(today, drive.number, @drive_bytes) }
}

// The least of these is served first, so each field only settles a tie in those above it.
data Request {
  rank: Rank,
  days_late: Int,    // that a drive mailed today should be, or 0 if it should be on time
  drives_away: Int,  // with that family, and not overdue
  family: Int,
}

Request is Ordered

fn School.request(self, family: Int, rank: Rank, drives_away: Int, today: Day) -> Request {
  days_late = max(@accounts[family].expected_by(today) - rank.due, 0)
  Request { rank, days_late, drives_away, family }
}

// A drive comes back with the inventory that the family wrote after copying it. Returns false if
// the drive has been replaced, and so doesn't rejoin the pool.
pub fn School.take_back(edit self, family: Int, drive: DriveId, take receipt: Inventory) -> Bool {
  claim result == (drive.generation == old @pool.generations[drive.number])
  claim @pool.loans
    == if result { (old @pool.loans).with_item_at(drive.number, none) } else { old @pool.loans }
  claim have_same_meters(old @accounts, @accounts)

  @accounts[family].learn(receipt)
  @pool.take_back(drive)
}

pub fn School.replace_drives(edit self, today: Day) -> List<Replacement> {
  @pool.replace_overdue(today)
}
