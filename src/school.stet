// The rules that the school's node follows to share its drives among the families.
import ./account { Account }
import ./inventory { Inventory }
import ./lessons { Bundle, ByteCount, Day }
import ./pool { DriveCount, Loan, Pool }

// A family's number is its position in `accounts`.
pub type School { pub accounts: List<Account>, pub readonly pool: Pool, drive_bytes: ByteCount }

pub fn School.new(
  take accounts: List<Account>,
  drives: DriveCount,
  drive_bytes: ByteCount,
) -> School {
  School { accounts, pool: Pool(drives), drive_bytes }
}

pub data Parcel { family: Int, drive: Int, load: List<Bundle> }

// Mails drives for as long as there are any, each to the family whose need is earliest. Between
// equals, the one with fewer parcels on the way goes first.
pub fn School.mail_drives(edit self, today: Day) -> List<Parcel> {
  var parcels = List<Parcel>()
  if not @pool.has_free_drive() { return parcels }

  var requests = List.filled_by(@accounts.size, family => @request(family, today))
  while requests.filter_map(request => request).min() is some(Request { family, .. }) {
    edit account = @accounts[family]
    drive = @pool.lend(Loan { family, mailed: today, back_by: account.back_by(today) }) else break
    parcels.push(Parcel { family, drive, load: account.load_drive(today, drive, @drive_bytes) })
    requests[family] = @request(family, today)
  }

  parcels
}

// The least of these is served first.
data Request { deadline: Day, parcels_expected: Int, family: Int }

Request is Ordered

fn School.request(self, family: Int, today: Day) -> Request? {
  account = @accounts[family]
  deadline = try account.drive_deadline(today)
  Request { deadline, parcels_expected: account.parcels_expected(), family }
}

// A drive comes back with the inventory that the family wrote after copying it.
pub fn School.take_back(edit self, family: Int, drive: Int, take receipt: Inventory) {
  @pool.take_back(drive)
  @accounts[family].learn(receipt)
}
