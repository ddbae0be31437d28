// The school's limited pool of drives, and the replacing of those that don't come back.
import ./lessons { Day }

pub type DriveCount = Int where 0 <= it <= 100_000

// One drive. A replacement takes over the number, and is of the next generation.
pub data DriveId { number: Int, generation: Int }

pub data Loan { family: Int, back_by: Day }

fn Loan.is_overdue(self, today: Day) -> Bool { today >= @back_by }

// A drive's number is its position in the lists.
pub type Pool {
  pub readonly loans: List<Loan?>,      // none while the drive is at the school
  pub readonly generations: List<Int>,  // how many times it has been replaced
  pub readonly replace_after: Int?,     // days overdue, or none if drives are never replaced
}
  claim @generations.size == @loans.size
  claim every method { @replace_after == old @replace_after }

pub fn Pool.new(count: DriveCount, replace_after: Int? = none) -> Pool {
  claim result.loans.size == count and every loan in result.loans { loan is none }
  claim result.replace_after == replace_after and result.generations.all(each => each == 0)

  Pool { loans: List.filled(count, none), generations: List.filled(count, 0), replace_after }
}

pub fn Pool.has_free_drive(self) -> Bool { @loans.any(loan => loan is none) }

// Returns how many drives each family has away, going or returning, that aren't overdue. A family
// with none is left out.
pub fn Pool.away_by_family(self, today: Day) -> Map<Int, Int> {
  claim every family: Int {
    (result.get(family) else 0)
      == @loans.count(each => each is some(loan) and loan.family == family and today < loan.back_by)
  }

  var counts = Map<Int, Int>()
  for each in @loans {
    if each is some(loan) and not loan.is_overdue(today) { counts.increment(loan.family) }
  }

  counts
}

// `away` leaves out those that are overdue.
pub data Whereabouts { at_school: Int, away: Int, overdue: Int }

pub fn Pool.whereabouts(self, today: Day) -> Whereabouts {
  lent = @loans.filter_map(loan => loan)
  overdue = lent.count(loan => loan.is_overdue(today))
  Whereabouts { at_school: @loans.size - lent.size, away: lent.size - overdue, overdue }
}

// Returns the drive to mail, or none if they're all away.
pub fn Pool.lend(edit self, loan: Loan) -> DriveId? {
  claim (result is not none) == (old self).has_free_drive()
  claim if result is some(DriveId { number, generation }) {
    old @loans[number] is none
      and @loans == (old @loans).with_item_at(number, some(loan))
      and generation == @generations[number]
  } else {
    @loans == old @loans
  }

  claim @generations == old @generations

  number = try @loans.find_where(each => each is none)
  @loans[number] = loan
  DriveId { number, generation: @generations[number] }
}

// Returns false if the drive has been replaced since it was mailed. It's then retired, and says
// nothing of where the one that now has its number is.
pub fn Pool.take_back(edit self, drive: DriveId) -> Bool {
  require 0 <= drive.number < @loans.size and drive.generation <= @generations[drive.number]
  require drive.generation < @generations[drive.number] or @loans[drive.number] is not none
  claim result == (drive.generation == old @generations[drive.number])
  claim @loans == if result { (old @loans).with_item_at(drive.number, none) } else { old @loans }
  claim @generations == old @generations

  if drive.generation < @generations[drive.number] { return false }
  @loans[drive.number] = none
  true
}

// `family` is the one that the old drive was mailed to.
pub data Replacement { drive: Int, family: Int }

// The drive is away, and has been overdue for `replace_after` days or more.
pub spec fn Pool.is_time_up(self, drive: Int, today: Day) -> Bool {
  @loans.get(drive) is some(some(loan))
    and @replace_after is some(wait)
    and today - loan.back_by >= wait
}

// Since it was as `was`, this drive has been replaced if its time was up, and otherwise left alone.
spec fn Pool.has_settled(self, drive: Int, was: Pool, today: Day) -> Bool {
  if was.is_time_up(drive, today) {
    @loans.get(drive) is some(none)
      and was.generations.get(drive) is some(before)
      and @generations.get(drive) is some(now)
      and now == before + 1
  } else {
    @loans.get(drive) == was.loans.get(drive)
      and @generations.get(drive) == was.generations.get(drive)
  }
}

// Replaces each drive whose time is up, lowest number first. The new ones are at the school.
pub fn Pool.replace_overdue(edit self, today: Day) -> List<Replacement> {
  // A drive is replaced just when its time is up.
  claim @loans.size == old @loans.size
  claim every drive in 0..@loans.size { @has_settled(drive, old self, today) }

  // Each replacement is listed once, in order, with the family that the old drive went to.
  claim every drive: Int {
    (old self).is_time_up(drive, today) == any each in result { each.drive == drive }
  }

  claim every at, each in result {
    (old @loans).get(each.drive) is some(some(loan))
      and loan.family == each.family
      and every earlier in result[..at] { earlier.drive < each.drive }
  }

  var replacements = List<Replacement>()
  wait = @replace_after else return replacements
  for drive in 0..@loans.size {
    if @loans[drive] is some(loan) and today >= loan.back_by + wait {
      replacements.push(Replacement { drive, family: loan.family })
      @loans[drive] = none
      @generations[drive] += 1
    }
  }

  replacements
}

// The number of drives that have been replaced, or none if they never are.
pub fn Pool.replaced_count(self) -> Int? { @replace_after.map(_ => @generations.sum()) }
