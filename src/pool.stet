// The school's limited pool of drives. A drive that never comes back isn't replaced.
import ./lessons { Day }

pub type DriveCount = Int where 0 <= it <= 100_000

pub data Loan { family: Int, mailed: Day, back_by: Day }

// A drive's number is its position in `loans`, which has none there while it's at the school.
pub type Pool { pub readonly loans: List<Loan?> }

pub fn Pool.new(count: DriveCount) -> Pool {
  claim result.loans.size == count and every loan in result.loans { loan is none }

  Pool { loans: List.filled(count, none) }
}

pub fn Pool.has_free_drive(self) -> Bool { @loans.any(loan => loan is none) }

// Returns the drive to mail, or none if they're all away.
pub fn Pool.lend(edit self, loan: Loan) -> Int? {
  claim (result is not none) == (old self).has_free_drive()
  claim if result is some(drive) {
    old @loans[drive] is none and @loans == (old @loans).with_item_at(drive, some(loan))
  } else {
    @loans == old @loans
  }

  drive = try @loans.find_where(each => each is none)
  @loans[drive] = loan
  drive
}

pub fn Pool.take_back(edit self, drive: Int) {
  require 0 <= drive < @loans.size and @loans[drive] is not none
  claim @loans == (old @loans).with_item_at(drive, none)

  @loans[drive] = none
}
