// The school's dealings with one family: what it should have, what it last said it has, and what
// to send it next. All of it survives a crash.
import bitset { BitSet }
import ./forecast { Forecast }
import ./history { History }
import ./inventory { Inventory }
import ./lessons {
  Bundle, ByteCount, Day, LessonId, Revision, has_each_lesson_once, has_piece, piece_total,
}
import ./manifest { Manifest, add_runs, contents_of }
import ./meter { Meter, only_spends }
import ./need { Need, Unfinished, are_distinct, has_no_repeats }
import ./plan/link { for_link }
import ./plan/loading { DriveLoad, begin_with_winner, for_drive }
import ./plan/ranking { Rank, Situation }

// After this many days without a check-in, the mail is planned as if there were no link.
const silent_days = 5

// What the school knows about the ways to reach a family.
pub data Routes {
  piece_bytes: ByteCount,
  link_bytes_per_day: ByteCount,
  days_allowed_for_post: Int,  // each way, including a margin for small delays
} where piece_bytes >= 1

// A lesson's revisions so far, and the last day on which it would be on time.
data Assignment { history: History, due: Day } where history.revisions.size > 0

fn Assignment.newest(self) -> Revision { @history.revisions[@history.revisions.size - 1] }

// The parcel has this piece of the lesson's newest revision, though it may be older than that.
spec fn brings(manifest: Manifest, lesson: LessonId, assignment: Assignment, piece: Int) -> Bool {
  manifest.brings(lesson, assignment.history, assignment.newest(), piece)
}

spec fn is_in_post(
  manifests: [Manifest],
  lesson: LessonId,
  assignment: Assignment,
  piece: Int,
) -> Bool {
  any manifest in manifests { brings(manifest, lesson, assignment, piece) }
}

spec fn is_coming_on_time(
  manifests: [Manifest],
  lesson: LessonId,
  assignment: Assignment,
  piece: Int,
) -> Bool {
  any manifest in manifests {
    brings(manifest, lesson, assignment, piece) and manifest.expected_by <= assignment.due
  }
}

// A parcel should bring the piece on time, and the link wasn't asked to back it up.
spec fn is_left_to_post(
  manifests: [Manifest],
  lesson: LessonId,
  assignment: Assignment,
  piece: Int,
) -> Bool {
  any manifest in manifests {
    brings(manifest, lesson, assignment, piece)
      and manifest.expected_by <= assignment.due
      and not manifest.backups.has(lesson)
  }
}

pub type Account {
  pub readonly routes: Routes,
  pub readonly meter: Meter,
  assigned: Map<LessonId, Assignment> = Map(),
  inventory: Inventory = Inventory {},
  manifests: List<Manifest> = [],
  days_unheard: Int = 0,  // since the last check-in
}
  claim every method { only_spends(old @meter, @meter) }

pub fn Account.new(routes: Routes, meter: Meter) -> Account { Account { routes, meter } }

// From now on this is the revision to send, though the link may first finish an older one. Each of
// a lesson's revisions has to be assigned in turn.
pub fn Account.assign(edit self, lesson: LessonId, revision: Revision, due: Day) {
  claim @assigned.get(lesson) is some(now)
    and now.newest() == revision
    and now.due == due
    and now.history.revisions
      == if (old @assigned).get(lesson) is some(was) {
        was.history.revisions + [revision]
      } else {
        [revision]
      }

  claim every other: LessonId {
    other == lesson or @assigned.get(other) == (old @assigned).get(other)
  }

  if edit @assigned.get(lesson) is some(assignment) {
    assignment.history.add(revision)
    assignment.due = due
  } else {
    @assigned[lesson] = Assignment { history: History.of([revision]), due }
  }
}

spec fn newer(known: Inventory, heard: Inventory) -> Inventory {
  if heard.written < known.written { known } else { heard }
}

pub fn Account.hear_check_in(edit self, take inventory: Inventory) {
  claim @days_unheard == 0
  claim identical(@inventory, newer(old @inventory, inventory))

  @days_unheard = 0
  @learn(inventory)
}

// Called on each day that the school runs, before any check-in. A day when it was off says nothing
// about the link.
pub fn Account.begin_day(edit self) {
  claim identical(self, Account { ..old self, days_unheard: old @days_unheard + 1 })

  @days_unheard += 1
}

// An inventory on a returned drive may be weeks older than what the link has told the school.
pub fn Account.learn(edit self, take inventory: Inventory) {
  claim identical(self, Account { ..old self, inventory: newer(old @inventory, inventory) })

  if inventory.written >= @inventory.written { @inventory = inventory }
}

fn Account.forecast(self, today: Day) -> Forecast {
  claim result == Forecast(today, @meter, @routes.link_bytes_per_day, @routes.piece_bytes)
    or @days_unheard >= 5
  claim result.per_day == 0 or @days_unheard < 5

  speed = if @days_unheard >= silent_days { 0 } else { @routes.link_bytes_per_day }
  Forecast(today, @meter, speed, @routes.piece_bytes)
}

// The family lacks this piece of this revision, as far as the school has heard.
spec fn Account.lacks_of(self, lesson: LessonId, revision: Revision, piece: Int) -> Bool {
  @assigned.get(lesson) is some(assignment)
    and @inventory.lacks(lesson, assignment.history, revision, piece)
}

// It lacks this piece of the lesson's newest revision.
spec fn Account.lacks(self, lesson: LessonId, piece: Int) -> Bool {
  @assigned.get(lesson) is some(assignment) and @lacks_of(lesson, assignment.newest(), piece)
}

// It lacks the piece, and no parcel can be trusted to bring it on time.
spec fn Account.is_needed(self, lesson: LessonId, piece: Int) -> Bool {
  @lacks(lesson, piece) and not is_left_to_post(@manifests, lesson, @assigned[lesson], piece)
}

// The bundle is of its lesson's newest revision, and has only needed pieces, once each.
pub spec fn Account.needs_all_of(self, bundle: Bundle) -> Bool {
  @assigned.get(bundle.lesson)?.newest() == bundle.revision
    and has_no_repeats(bundle.pieces)
    and every piece in bundle.pieces { @is_needed(bundle.lesson, piece) }
}

// The revision is older than the lesson's newest, and the family has some of it.
spec fn Account.is_unfinished(self, lesson: LessonId, revision: Revision) -> Bool {
  @assigned.get(lesson) is some(assignment)
    and revision.number < assignment.newest().number
    and @inventory.has_part_of(lesson, revision)
}

// The bundle is of such a revision, and has only pieces of it that the family lacks, once each.
spec fn Account.is_continued_by(self, bundle: Bundle) -> Bool {
  @is_unfinished(bundle.lesson, bundle.revision)
    and has_no_repeats(bundle.pieces)
    and every piece in bundle.pieces { @lacks_of(bundle.lesson, bundle.revision, piece) }
}

// Every piece that the family lacks of this lesson is in a parcel that the school is counting on,
// or in `bundles`.
spec fn Account.is_supplied_by(self, bundles: [Bundle], lesson: LessonId) -> Bool {
  every piece: Size {
    if @lacks(lesson, piece) {
      is_in_post(@manifests, lesson, @assigned[lesson], piece)
        or has_piece(bundles, lesson, @assigned[lesson].newest(), piece)
    }
  }
}

// The bundles have all that the family lacks of an older revision of this lesson.
spec fn Account.is_finished_by(self, bundles: [Bundle], lesson: LessonId) -> Bool {
  @inventory.lessons.get(lesson) is some(:partial(revision, _))
    and @is_unfinished(lesson, revision)
    and every piece: Size {
      if @lacks_of(lesson, revision, piece) { has_piece(bundles, lesson, revision, piece) }
    }
}

spec fn Account.is_true_older(self, lesson: LessonId, older: Unfinished?) -> Bool {
  if older is some(Unfinished { revision, pieces }) {
    @is_unfinished(lesson, revision)
      and every piece: Int { pieces.has(piece) == @lacks_of(lesson, revision, piece) }
  } else {
    every revision: Revision { not @is_unfinished(lesson, revision) }
  }
}

// The lesson's newest revision was published once its unit had begun, and the revision that the
// inventory names is whole.
fn Account.is_update(self, lesson: LessonId, assignment: Assignment) -> Bool {
  assignment.newest().published > assignment.due
    and @inventory.lessons.get(lesson) is some(:whole(_))
}

spec fn Account.is_true_need(self, need: Need) -> Bool {
  @assigned.get(need.lesson) is some(assignment)
    and assignment.newest() == need.revision
    and assignment.due == need.due
    and need.is_update == @is_update(need.lesson, assignment)
    and @is_true_older(need.lesson, need.older)
    and (every piece: Int { need.pieces.has(piece) == @is_needed(need.lesson, piece) })
    and every piece: Int {
      if need.pieces.has(piece) {
        need.in_post.has(piece) == is_in_post(@manifests, need.lesson, assignment, piece)
          and need.backed_up.has(piece)
            == is_coming_on_time(@manifests, need.lesson, assignment, piece)
      }
    }
}

fn Account.needs(self) -> List<Need> {
  // Each need is real, none is left out, and none is listed twice.
  claim every need in result { @is_true_need(need) }
  claim every lesson: LessonId, piece: Int {
    if @is_needed(lesson, piece) {
      any need in result { need.lesson == lesson }
    }
  }

  claim are_distinct(result)

  var needs = List<Need>()
  for lesson, assignment in @assigned {
    invariant every need in needs { @is_true_need(need) and not _rest.has(need.lesson) }
    invariant every done: LessonId, piece: Int {
      if @is_needed(done, piece) and not _rest.has(done) {
        any need in needs { need.lesson == done }
      }
    }

    if @need(lesson, assignment) is some(need) { needs.push(need) }
  }

  needs
}

fn Account.need(self, lesson: LessonId, assignment: Assignment) -> Need? {
  proved require @assigned.get(lesson) == assignment
  claim if result is some(need) {
    need.lesson == lesson and @is_true_need(need)
  } else {
    every piece: Int { not @is_needed(lesson, piece) }
  }

  Assignment { history, due } = assignment
  revision = assignment.newest()
  var pieces = @inventory.missing(lesson, history, revision)
  if pieces.is_empty() { return none }

  var trusted = BitSet.new(), in_post = BitSet.new(), backed_up = BitSet.new(), post_arrives = 0
  for at, manifest in @manifests {
    invariant every piece: Int {
      trusted.has(piece) == is_left_to_post(@manifests[..at], lesson, assignment, piece)
    }

    invariant every piece: Int {
      (trusted.has(piece) or in_post.has(piece))
        == is_in_post(@manifests[..at], lesson, assignment, piece)
    }

    invariant every piece: Int {
      (trusted.has(piece) or backed_up.has(piece))
        == is_coming_on_time(@manifests[..at], lesson, assignment, piece)
    }

    carried = manifest.contents.get(lesson) else continue
    kept = history.shared_count(carried.revision.number, revision)
    if manifest.expected_by <= due and not manifest.backups.has(lesson) {
      add_runs(edit trusted, carried.runs, kept)
    } else {
      add_runs(edit in_post, carried.runs, kept)
      if manifest.expected_by <= due { add_runs(edit backed_up, carried.runs, kept) }
      if carried.runs.any(run => run.from < kept) {
        post_arrives = max(post_arrives, manifest.expected_by)
      }
    }
  }

  pieces.remove_all(trusted)
  if pieces.is_empty() { return none }
  in_post.retain_all(pieces)
  backed_up.retain_all(pieces)
  older = @unfinished(lesson, assignment)
  is_update = @is_update(lesson, assignment)
  Need { lesson, revision, due, pieces, in_post, post_arrives, backed_up, older, is_update }
}

fn Account.unfinished(self, lesson: LessonId, assignment: Assignment) -> Unfinished? {
  revision = try @inventory.unfinished(lesson, assignment.newest())
  Unfinished { revision, pieces: @inventory.missing(lesson, assignment.history, revision) }
}

// Returns the day's pieces for the link, which have been paid for. It's only called after that
// day's check-in, so little of the cap is spent on a dead link, or on pieces that have arrived.
pub fn Account.answer_check_in(edit self, today: Day) -> List<Bundle> {
  claim @meter.left(today) == (old @meter).left(today) - piece_total(result) * @routes.piece_bytes
  claim every bundle in result {
    (old self).needs_all_of(bundle) or (old self).is_continued_by(bundle)
  }

  claim has_each_lesson_once(result)

  // The link follows the plan, and has no room to spare while a piece is on neither route, except
  // on the day that it finishes an older revision of that piece's lesson.
  claim result == for_link((old self).needs(), (old self).forecast(today))
  claim piece_total(result) >= (old self).forecast(today).spare_today() or every lesson: LessonId {
    (old self).is_supplied_by(result, lesson) or (old self).is_finished_by(result, lesson)
  }

  claim identical(self, Account { ..old self, meter: @meter })

  bundles = for_link(@needs(), @forecast(today))
  bytes = bundles.sum(bundle => bundle.pieces.size) * @routes.piece_bytes
  prove bytes <= @meter.left(today)  // So the panic below can't happen.
  if not @meter.charge(today, bytes) { panic("a plan fits in what's left of the allowance") }
  bundles
}

pub fn Account.expected_by(self, mailed: Day) -> Day { mailed + @routes.days_allowed_for_post }

pub fn Account.back_by(self, mailed: Day) -> Day { mailed + 2 * @routes.days_allowed_for_post }

fn Account.situation(self, today: Day) -> Situation {
  claim identical(result.needs, @needs()) and result.forecast == @forecast(today)
  claim result.arrives == today + @routes.days_allowed_for_post

  Situation { needs: @needs(), forecast: @forecast(today), arrives: @expected_by(today) }
}

pub fn Account.drive_rank(self, today: Day) -> Rank? {
  spec arrives = today + @routes.days_allowed_for_post
  claim result
    == ranking.drive_rank(Situation { needs: @needs(), forecast: @forecast(today), arrives })

  ranking.drive_rank(@situation(today))
}

// The load has the lesson with which the family asks for a drive today, or as much of it as fits.
pub spec fn Account.is_answered_by(
  self,
  load: [Bundle],
  today: Day,
  drive_bytes: ByteCount,
) -> Bool {
  room = drive_bytes / @routes.piece_bytes
  begin_with_winner(load, @situation(today), room)
}

// Returns the pieces for a drive that's mailed today, and counts on them from now on.
pub fn Account.load_drive(
  edit self,
  today: Day,
  drive: Int,
  drive_bytes: ByteCount,
) -> List<Bundle> {
  claim piece_total(result) * @routes.piece_bytes <= drive_bytes
  claim every bundle in result { (old self).needs_all_of(bundle) }
  claim has_each_lesson_once(result)

  // The load and its backups follow the plan.
  spec planned = for_drive(
    (old self).situation(today),
    today + 2 * (old @routes).days_allowed_for_post,
    drive_bytes / (old @routes).piece_bytes,
  )
  claim result == planned.bundles
  claim @manifests.last() is some(manifest)
    and every lesson: LessonId { manifest.backups.has(lesson) == planned.backups.has(lesson) }

  claim (old self).is_answered_by(result, today, drive_bytes)

  // The drive is full, or else it takes every piece that isn't in the post already.
  claim (piece_total(result) + 1) * @routes.piece_bytes > drive_bytes
    or every lesson: LessonId { (old self).is_supplied_by(result, lesson) }

  // The school counts on just what it mailed, and only for the days that the post is allowed.
  claim @manifests.size == old @manifests.size + 1
    and identical(@manifests[..old @manifests.size], old @manifests)
  claim @manifests.last() is some(manifest)
    and manifest.drive == drive
    and manifest.expected_by == today + @routes.days_allowed_for_post
    and manifest.back_by == today + 2 * @routes.days_allowed_for_post
    and every lesson: LessonId, revision: Revision, piece: Int {
      manifest.carries(lesson, revision, piece) == has_piece(result, lesson, revision, piece)
    }

  claim identical(self, Account { ..old self, manifests: @manifests })

  // A second parcel, mailed when this one is missed, would arrive as this one's drive is due back.
  back_by = @back_by(today)
  room = drive_bytes / @routes.piece_bytes
  DriveLoad { bundles, backups } = for_drive(@situation(today), back_by, room)
  @manifests.push(Manifest {
    drive,
    expected_by: @expected_by(today),
    back_by,
    contents: contents_of(bundles),
    backups: Set.of(backups),
  })

  bundles
}

spec fn Account.still_needs(self, manifest: Manifest) -> Bool {
  any lesson, assignment in @assigned {
    any piece: Int {
      brings(manifest, lesson, assignment, piece) and @lacks(lesson, piece)
    }
  }
}

// The school has no inventory from the parcel's last allowed day or later, and the drive isn't yet
// due back.
spec fn Account.may_be_coming(self, manifest: Manifest, today: Day) -> Bool {
  @inventory.written < manifest.expected_by and today < manifest.back_by
}

// Stops counting on parcels that have done their job or gone missing, and returns the drives that
// are missing. Their pieces then count as needs again, for either route to take.
pub fn Account.review_parcels(edit self, today: Day) -> List<Int> {
  // A parcel is reported just when it's missing, and is kept just while it may still be of use.
  claim every drive: Int {
    result.has(drive) == any manifest in old @manifests {
      manifest.drive == drive
        and (old self).still_needs(manifest)
        and not (old self).may_be_coming(manifest, today)
    }
  }

  claim every manifest in @manifests {
    (old self).still_needs(manifest)
      and @may_be_coming(manifest, today)
      and any was in old @manifests { identical(was, manifest) }
  }

  claim every was in old @manifests {
    if (old self).still_needs(was) and @may_be_coming(was, today) {
      any manifest in @manifests { identical(was, manifest) }
    }
  }

  claim identical(self, Account { ..old self, manifests: @manifests })

  // No piece is left waiting for a parcel whose time is up.
  claim every lesson: LessonId, piece: Int {
    if @lacks(lesson, piece) and not @is_needed(lesson, piece) {
      any manifest in @manifests {
        brings(manifest, lesson, @assigned[lesson], piece) and @may_be_coming(manifest, today)
      }
    }
  }

  awaited = @manifests.filter(manifest => @is_awaited(manifest))
  @manifests = awaited.filter(manifest => not @is_missing(manifest, today))
  awaited.filter(manifest => @is_missing(manifest, today)).map(manifest => manifest.drive)
}

// Is there anything in the parcel that the family still needs?
fn Account.is_awaited(self, manifest: Manifest) -> Bool {
  claim result == @still_needs(manifest)

  manifest.contents.any((lesson, carried) => {
    assignment = @assigned[lesson]
    revision = assignment.newest()
    kept = assignment.history.shared_count(carried.revision.number, revision)
    if kept == 0 { return false }

    var pieces = BitSet.new()
    add_runs(edit pieces, carried.runs, kept)
    pieces.has_any(@inventory.missing(lesson, assignment.history, revision))
  })
}

// This is only asked of a parcel that's awaited. If the family can't be heard, the only sign that
// it's missing is that its drive isn't back.
fn Account.is_missing(self, manifest: Manifest, today: Day) -> Bool {
  @inventory.written >= manifest.expected_by or today >= manifest.back_by
}
