// Runs the nodes a day at a time, and carries their messages. No node sees another's state, or
// anything of the scenario but its own settings and the lessons that have been published.
import random { Rng }
import ./account { Account, Routes }
import ./crashes { Power, cut_short, power, restarts }
import ./events { Drive, Event, Happening, Mailing, Opening, Transfer }
import ./family { Family }
import ./inventory { largest_inventory_bytes }
import ./lessons { Bundle, Day, LessonId }
import ./meter { divide_cap }
import ./outcome { Drives, FamilyOutcome, LessonOutcome, Outcome, Route }
import ./pool { Pool, Whereabouts }
import ./post { Post }
import ./satellite { Satellite }
import ./scenario { Entry, Household, Scenario, Span }
import ./school { School }

// Where a revision is in a family's calendar.
data RevisionPlace { lesson: Int, revision: Int }

// A family's node, its routes, and the record of what reached it.
type Home {
  household: Household,
  calendar: List<Entry>,
  unassigned: List<RevisionPlace>,  // what the school has yet to be told of, with the next last
  node: Family,
  link: Satellite,
  post: Post,
  crash_rng: Rng,
  lessons: List<LessonOutcome>,
}

// A family has the same position in `homes` as in the school's accounts.
type World {
  today: Day = 0,
  school: School,
  school_crashes: List<Span>,
  homes: List<Home>,
  events: List<Event> = [],
}

pub fn run(scenario: Scenario) -> Outcome {
  // Nothing reaches a family's shelves without going into the record.
  claim never uses Family.store except [World.store]

  // No drive is lent or loaded in any other way.
  claim never uses Pool.lend except [School.mail_drives]
  claim never uses Account.load_drive except [School.mail_drives]

  // No drive is replaced in any other way.
  claim never uses Pool.replace_overdue except [World.run_day]

  var world = World(scenario)
  while world.today < scenario.days { world.run_day() }
  world.outcome()
}

fn World.new(scenario: Scenario) -> World {
  var accounts = List<Account>(), homes = List<Home>()
  piece_bytes = scenario.piece_size.bytes
  for family, household in scenario.families {
    calendar = scenario.calendar(household)
    terms = household.link
    meters = divide_cap(terms.cap.bytes, terms.period_days, largest_check_in(calendar))
    routes = Routes {
      piece_bytes,
      link_bytes_per_day: terms.per_day.bytes,
      days_allowed_for_post: household.mail.days + scenario.grace_days,
    }

    accounts.push(Account(routes, meters.school))

    // Each route has its own random numbers, so that more traffic on one doesn't change another.
    var seeds = random.stream(scenario.seed, family)
    homes.push(Home {
      household,
      calendar,
      unassigned: publishing_order(calendar).reversed(),
      node: Family(meters.family),
      link: Satellite(terms, piece_bytes, scenario.days, random.new(seeds.next())),
      post: Post(household.mail, random.new(seeds.next())),
      crash_rng: random.new(seeds.next()),
      lessons: calendar.map(entry => LessonOutcome(entry, scenario.days)),
    })
  }

  drives = scenario.drives
  school = School(accounts, drives.count, drives.size.bytes, drives.replace_after)
  World { school, school_crashes: scenario.school_crashes, homes }
}

// Revisions of the same day are in the calendar's order.
fn publishing_order(calendar: [Entry]) -> List<RevisionPlace> {
  var places = List<RevisionPlace>()
  for lesson, entry in calendar {
    for revision in 0..entry.revisions.size { places.push(RevisionPlace { lesson, revision }) }
  }

  places.sort_by_int(place => calendar[place.lesson].revisions[place.revision].published)
  places
}

fn largest_check_in(calendar: [Entry]) -> Int {
  largest_inventory_bytes(calendar.map(entry => {
    entry.revisions.map(revision => revision.piece_count).max()
      else panic("a lesson has a first revision")
  }))
}

fn World.run_day(edit self) {
  // The school replaces drives on just the days when it's running.
  claim if @school_power() is :on {
    Pool.replace_overdue(today: @today) called
  } else {
    Pool.replace_overdue never called
  }

  claim before Pool.replace_overdue(_, day) { day == old @today + 1 }

  @today += 1
  @log_crashes()
  if @school_power() is not :off { @open_school() }

  var heard = List<Int>()
  for family in 0..@homes.size {
    if @copy_drives(family) and @check_in(family) { heard.push(family) }
  }

  // Drives are loaded first, so that the link doesn't start on what they'll bring. A school that
  // crashes today misses the post.
  if @school_power() is :on {
    @give_up_on_parcels()
    @replace_drives()
    @mail_drives()
  }

  for family in heard { @answer(family) }
}

fn World.school_power(self) -> Power { power(@school_crashes, @today) }

fn World.family_power(self, family: Int) -> Power {
  power(@homes[family].household.crashes, @today)
}

// The school catches up with what has been published or returned since it last ran.
fn World.open_school(edit self) {
  for family in 0..@homes.size {
    @school.accounts[family].begin_day()
    @publish(family)
    @take_back_drives(family)
  }
}

// The order matters, since lessons that are due together are sent in the order of assignment.
fn World.publish(edit self, family: Int) {
  edit home = @homes[family]
  while home.unassigned.last() is some(next) {
    entry = home.calendar[next.lesson]
    revision = entry.revisions[next.revision]
    if revision.published > @today { return }

    @school.accounts[family].assign(LessonId(next.lesson), revision, due: entry.unit_starts - 1)
    _ = home.unassigned.pop()
  }
}

fn World.take_back_drives(edit self, family: Int) {
  for returned in @homes[family].post.collect_returns(@today) {
    has_rejoined = @school.take_back(family, returned.drive, returned.receipt)
    drive = Drive(returned.drive.number)
    @log(family, if has_rejoined { :returned(drive) } else { :retired(drive) })
  }
}

// The family copies each drive that has come, and mails it straight back with an inventory. If it
// crashes meanwhile, it keeps the drives and copies them again later. Returns true if it's still
// running afterward.
fn World.copy_drives(edit self, family: Int) -> Bool {
  if @family_power(family) is :off { return false }

  deliveries = @homes[family].post.delivered(@today)
  if deliveries.is_empty() { return true }

  @receive(family, deliveries.flat_map(delivery => delivery.parcel.load), :mail)
  if @family_power(family) is :failing { return false }

  receipt = @homes[family].node.inventory(@today)
  for delivery in deliveries {
    drive = Drive(delivery.parcel.drive.number)
    @log(family, :copied(drive))
    if not @homes[family].post.send_back(@today, delivery, receipt) { @log(family, :lost(drive)) }
  }

  true
}

// Returns true if the school heard from the family.
fn World.check_in(edit self, family: Int) -> Bool {
  edit home = @homes[family]
  inventory = home.node.check_in(@today) else return false
  if not home.link.carry(@today, inventory.bytes()) { return false }
  if @school_power() is :off { return false }

  @school.accounts[family].hear_check_in(inventory)
  true
}

fn World.give_up_on_parcels(edit self) {
  for family in 0..@homes.size {
    for drive in @school.accounts[family].review_parcels(@today) {
      @log(family, :missed(Drive(drive)))
    }
  }
}

fn World.replace_drives(edit self) {
  for replacement in @school.replace_drives(@today) {
    @log(replacement.family, :replaced(Drive(replacement.drive)))
  }
}

fn World.mail_drives(edit self) {
  for parcel in @school.mail_drives(@today) {
    family = parcel.family
    drive = Drive(parcel.drive.number)
    pieces = parcel.load.sum(bundle => bundle.pieces.size)
    will_arrive = @homes[family].post.send(@today, parcel)
    number = @homes[family].post.parcels_mailed
    @log(family, :mailed(Mailing { parcel: number, drive: drive.drive, pieces }))
    if not will_arrive { @log(family, :lost(drive)) }
  }
}

fn World.answer(edit self, family: Int) {
  var bundles = @school.accounts[family].answer_check_in(@today)
  if @school_power() is :failing { bundles = cut_short(bundles, edit @homes[family].crash_rng) }

  var arrivals = List<Bundle>()
  for bundle in bundles {
    arrived = @homes[family].link.carry_pieces(@today, bundle)
    @log(family, :link_sent(Transfer {
      lesson: @homes[family].calendar[Int(bundle.lesson)].title,
      revision: bundle.revision.number,
      pieces: bundle.pieces.size,
      arrived: arrived.pieces.size,
    }))

    arrivals.push(arrived)
  }

  @receive(family, arrivals, :link)
}

fn World.receive(edit self, family: Int, take bundles: List<Bundle>, route: Route) {
  saved = if @family_power(family) is :failing {
    cut_short(bundles, edit @homes[family].crash_rng)
  } else {
    bundles
  }

  for bundle in saved { @store(family, bundle, route) }
}

// The day on which the report will say that this revision of the lesson became usable.
spec fn Home.usable(self, lesson: LessonId, number: Int) -> Day? {
  record = try @lessons.get(Int(lesson))
  record.revisions.get(number - 1)?.usable
}

fn World.store(edit self, family: Int, bundle: Bundle, route: Route) {
  claim @homes[family].node.has_opened_for(bundle, (old @homes[family]).node)

  // A revision is recorded as usable on the day that it opens, and no other revision's day changes.
  claim every lesson: LessonId, number: Int {
    @homes[family].usable(lesson, number)
      == if lesson == bundle.lesson
          and @homes[family].node.open(lesson) is some(now)
          and now.number == number
          and (old @homes[family]).node.open(lesson) != now {
            some(@today)
          } else {
            (old @homes[family]).usable(lesson, number)
          }
  }

  edit home = @homes[family]
  at = Int(bundle.lesson)
  revisions = home.calendar[at].revisions[..bundle.revision.number]
  stored = home.node.store(bundle, revisions)
  home.lessons[at].count_pieces(revisions, stored.new_pieces, route)
  if stored.opened is some(opened) {
    home.lessons[at].revisions[opened.number - 1].usable = @today
    @log(family, :opened(Opening { lesson: home.calendar[at].title, revision: opened.number }))
  }
}

fn World.log(edit self, family: Int?, take what: Happening) {
  name = family.map(at => @homes[at].household.name)
  @events.push(Event { day: @today, family: name, what })
}

fn World.log_crashes(edit self) {
  if @school_power() is :failing { @log(none, :crashed) }
  if restarts(@school_crashes, @today) { @log(none, :restarted) }
  for family in 0..@homes.size {
    if @family_power(family) is :failing { @log(family, :crashed) }
    if restarts(@homes[family].household.crashes, @today) { @log(family, :restarted) }
  }
}

fn World.outcome(self) -> Outcome {
  Whereabouts { at_school, away, overdue } = @school.pool.whereabouts(@today)
  Outcome {
    days: @today,
    families: @homes.map(home => FamilyOutcome {
      name: home.household.name,
      lessons: home.lessons,
      link_cap: home.household.link.cap.bytes,
      link_bytes_by_period: home.link.billed,
      parcels_mailed: home.post.parcels_mailed,
    }),
    drives: Drives { at_school, away, overdue, replaced: @school.pool.replaced_count() },
    events: @events,
  }
}
