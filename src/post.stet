// The simulated mail between the school and one family.
import random { Rng }
import ./inventory { Inventory }
import ./lessons { Day }
import ./pool { DriveId }
import ./scenario { Mail, ParcelNumber }
import ./school { Parcel }

pub data Delivery { number: ParcelNumber, arrives: Day, parcel: Parcel }
pub data Return { arrives: Day, drive: DriveId, receipt: Inventory }

pub type Post {
  terms: Mail,
  rng: Rng,
  pub readonly parcels_mailed: Int = 0,
  outward: List<Delivery> = [],
  homeward: List<Return> = [],
}

pub fn Post.new(terms: Mail, take rng: Rng) -> Post { Post { terms, rng } }

// Returns the day on which a trip that begins today ends, or none if chance loses the drive.
fn Post.travel(edit self, today: Day) -> Day? {
  if @rng.below(100) < @terms.loss_percent { return none }
  today + @terms.days + @rng.between(0, @terms.extra_days)
}

// Returns false if the drive will be lost on the way.
pub fn Post.send(edit self, today: Day, take parcel: Parcel) -> Bool {
  @parcels_mailed += 1
  number = ParcelNumber(@parcels_mailed)
  if @terms.lost.has(number) { return false }

  arrives = @travel(today) else return false
  held_up = @terms.delayed.filter(holdup => holdup.parcel == number).sum(holdup => holdup.days)
  @outward.push(Delivery { number, arrives: arrives + held_up, parcel })
  true
}

// Returns the drives that are at the family's home. Each stays there until it's sent back.
pub fn Post.delivered(self, today: Day) -> List<Delivery> {
  @outward.filter(delivery => delivery.arrives <= today)
}

// Returns false if the drive will be lost on the way.
pub fn Post.send_back(edit self, today: Day, delivery: Delivery, take receipt: Inventory) -> Bool {
  @outward.retain(each => each.number != delivery.number)
  if @terms.lost_returning.has(delivery.number) { return false }

  arrives = @travel(today) else return false
  @homeward.push(Return { arrives, drive: delivery.parcel.drive, receipt })
  true
}

// Takes what's in the school's mailbox from this family.
pub fn Post.collect_returns(edit self, today: Day) -> List<Return> {
  arrived = @homeward.filter(each => each.arrives <= today)
  @homeward.retain(each => each.arrives > today)
  arrived
}
