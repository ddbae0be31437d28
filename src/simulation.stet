// Runs the nodes a day at a time, and carries their messages. No node sees another's state, or
// anything of the scenario but its own settings and the lessons that have been published.
import ./account { Account, Assignment, Routes }
import ./family { Family }
import ./inventory { largest_inventory_bytes }
import ./lessons { Bundle, Day, LessonId }
import ./meter { divide_cap }
import ./outcome { FamilyOutcome, LessonOutcome, Outcome }
import ./satellite { Satellite }
import ./scenario { Entry, Household, Scenario }

// A family's node, its routes, and the record of what reached it.
type Home {
  household: Household,
  calendar: List<Entry>,
  node: Family,
  link: Satellite,
  lessons: List<LessonOutcome>,
}

// A family has the same position in `accounts` and in `homes`.
type World { today: Day = 0, accounts: List<Account> = [], homes: List<Home> = [] }

pub fn run(scenario: Scenario) -> Outcome {
  var world = World(scenario)
  while world.today < scenario.days { world.run_day() }
  world.outcome()
}

fn World.new(scenario: Scenario) -> World {
  var world = World {}
  piece_bytes = scenario.piece_size.bytes
  for household in scenario.families {
    calendar = scenario.calendar(household)
    terms = household.link
    meters = divide_cap(terms.cap.bytes, terms.period_days, largest_check_in(calendar))
    routes = Routes {
      piece_bytes,
      link_bytes_per_day: terms.per_day.bytes,
      days_allowed_for_post: 0,
    }

    world.accounts.push(Account(routes, meters.school))
    world.homes.push(Home {
      household,
      calendar,
      node: Family(meters.family),
      link: Satellite(terms, piece_bytes, scenario.days),
      lessons: calendar.map(entry => LessonOutcome(entry, scenario.days)),
    })
  }

  world
}

fn largest_check_in(calendar: [Entry]) -> Int {
  largest_inventory_bytes(calendar.map(entry => {
    entry.editions.map(edition => edition.revision.piece_count).max()
      else panic("a lesson has a first revision")
  }))
}

fn World.run_day(edit self) {
  @today += 1
  @publish()
  for family in 0..@homes.size {
    if @check_in(family) { @answer(family) }
  }
}

fn World.publish(edit self) {
  for family, home in @homes {
    for lesson, entry in home.calendar {
      edition = entry.editions.last_where(each => each.published == @today) else continue
      assignment = Assignment { revision: edition.revision, due: entry.unit_starts - 1 }
      @accounts[family].assign(LessonId(lesson), assignment)
    }
  }
}

// Returns true if the school heard from the family.
fn World.check_in(edit self, family: Int) -> Bool {
  edit home = @homes[family]
  inventory = home.node.check_in(@today) else return false
  if not home.link.carry(@today, inventory.bytes()) { return false }
  @accounts[family].hear_check_in(inventory)
  true
}

fn World.answer(edit self, family: Int) {
  for bundle in @accounts[family].answer_check_in(@today) {
    arrived = @homes[family].link.carry_pieces(@today, bundle)
    @store(family, arrived)
  }
}

fn World.store(edit self, family: Int, bundle: Bundle) {
  edit home = @homes[family]
  stored = home.node.store(bundle)
  edit record = home.lessons[Int(bundle.lesson)].revisions[bundle.revision.number - 1]
  record.by_link += stored.new_pieces
  if stored.did_open { record.usable = @today }
}

fn World.outcome(self) -> Outcome {
  Outcome {
    days: @today,
    families: @homes.map(home => FamilyOutcome {
      name: home.household.name,
      lessons: home.lessons,
      link_cap: home.household.link.cap.bytes,
      link_bytes_by_period: home.link.billed,
    }),
  }
}
