// The school's dealings with one family: what it should have, what it last said it has, and what
// to send it next.
import ./forecast { Forecast }
import ./inventory { Inventory }
import ./lessons { Bundle, ByteCount, Day, LessonId, Revision, piece_total }
import ./meter { Meter }
import ./plan { Need }

// What the school knows about the ways to reach a family.
pub data Routes { piece_bytes: ByteCount, link_bytes_per_day: ByteCount } where piece_bytes >= 1

// The newest revision of a lesson, and the last day on which it would be on time.
pub data Assignment { revision: Revision, due: Day }

pub type Account {
  pub readonly routes: Routes,
  pub readonly meter: Meter,
  assigned: Map<LessonId, Assignment> = Map(),
  inventory: Inventory = Inventory {},
}

pub fn Account.new(routes: Routes, meter: Meter) -> Account { Account { routes, meter } }

// From now on only this revision of the lesson is sent.
pub fn Account.assign(edit self, lesson: LessonId, assignment: Assignment) {
  @assigned[lesson] = assignment
}

pub fn Account.hear_check_in(edit self, take inventory: Inventory) { @inventory = inventory }

fn Account.forecast(self, today: Day) -> Forecast {
  Forecast(today, @meter, @routes.link_bytes_per_day, @routes.piece_bytes)
}

fn Account.needs(self) -> List<Need> {
  @assigned.filter_map((lesson, assignment) => {
    pieces = @inventory.missing(lesson, assignment.revision)
    if pieces.is_empty() { return none }
    Need { lesson, revision: assignment.revision, due: assignment.due, pieces }
  })
}

// Returns the day's pieces for the link, which have been paid for. It's only called after that
// day's check-in, so little of the cap is spent on a dead link, or on pieces that have arrived.
pub fn Account.answer_check_in(edit self, today: Day) -> List<Bundle> {
  claim @meter.left(today) == (old @meter).left(today) - piece_total(result) * @routes.piece_bytes

  bundles = plan.for_link(@needs(), @forecast(today))
  bytes = bundles.sum(bundle => bundle.pieces.size) * @routes.piece_bytes
  if not @meter.charge(today, bytes) { panic("a plan fits in what's left of the allowance") }
  bundles
}
