// The simulated mail between the school and one family.
import ./inventory { Inventory }
import ./lessons { Day }
import ./scenario { Mail }
import ./school { Parcel }

pub data Delivery { arrives: Day, parcel: Parcel }
pub data Return { arrives: Day, drive: Int, receipt: Inventory }

pub type Post {
  terms: Mail,
  pub readonly parcels_mailed: Int = 0,
  outward: List<Delivery> = [],
  homeward: List<Return> = [],
}

pub fn Post.new(terms: Mail) -> Post { Post { terms } }

pub fn Post.send(edit self, today: Day, take parcel: Parcel) {
  @parcels_mailed += 1
  @outward.push(Delivery { arrives: today + @terms.days, parcel })
}

// Takes what's in the family's mailbox.
pub fn Post.collect_deliveries(edit self, today: Day) -> List<Delivery> {
  arrived = @outward.filter(delivery => delivery.arrives <= today)
  @outward.retain(delivery => delivery.arrives > today)
  arrived
}

pub fn Post.send_back(edit self, today: Day, delivery: Delivery, take receipt: Inventory) {
  @homeward.push(Return { arrives: today + @terms.days, drive: delivery.parcel.drive, receipt })
}

// Takes what's in the school's mailbox from this family.
pub fn Post.collect_returns(edit self, today: Day) -> List<Return> {
  arrived = @homeward.filter(each => each.arrives <= today)
  @homeward.retain(each => each.arrives > today)
  arrived
}
