// Drives the school's account and a family's computer through one lesson's corrections, in any
// order of events, and watches the pieces themselves.
import ./account { Account, Routes }
import ./family { Family }
import ./lessons { Bundle, Day, LessonId, Revision }
import ./meter { divide_cap }

const film = LessonId(0)
const days_for_post = 3

type UpToSeven = Int where 0 <= it <= 7

type Step =
  | publish(keeps: UpToSeven, more: UpToSeven)
  | use_link(arrive: [Bool; 2])
  | mail(room: UpToSeven)
  | deliver(parcel: UpToSeven)  // A parcel that's never delivered is lost.
  | end_day

type Trial {
  account: Account,
  family: Family,
  due: Day,
  today: Day = 1,
  open: Revision? = none,
  revisions: List<Revision> = [],
  contents: List<List<Int>> = [],  // of each revision. A new piece gets a number of its own.
  pieces_made: Int = 0,
  parcels: List<Bundle> = [],
  delivered: Set<Int> = Set(),
  reported: Set<Int> = Set(),  // what had been delivered by the last check-in
}

fn Trial.new(due: Day) -> Trial {
  meters = divide_cap(1_000_000_000, 30, 1_000_000)
  routes = Routes { piece_bytes: 1, link_bytes_per_day: 2, days_allowed_for_post: days_for_post }
  var trial = Trial { account: Account(routes, meters.school), family: Family(meters.family), due }
  trial.publish(0, 5)
  trial
}

fn Trial.publish(edit self, keeps: UpToSeven, more: UpToSeven) {
  var content: List<Int> = if @contents.last() is some(before) {
    copy before.first_items(keeps)
  } else {
    []
  }

  kept = content.size
  for _ in 0..=more {
    content.push(@pieces_made)
    @pieces_made += 1
  }

  revision = Revision {
    number: @revisions.size + 1,
    published: @today,
    piece_count: content.size,
    kept,
  }

  @revisions.push(revision)
  @contents.push(content)
  @account.assign(film, revision, @due)
}

fn Trial.content_of(self, bundle: Bundle) -> List<Int> {
  bundle.pieces.map(piece => @contents[bundle.revision.number - 1][piece])
}

fn Trial.expect_all_lacked(self, bundle: Bundle) {
  expect not @content_of(bundle).any(piece => @reported.has(piece))
}

fn Trial.deliver(edit self, bundle: Bundle) {
  stored = @family.store(bundle, @revisions[..bundle.revision.number])
  @open = stored.opened else @open
  @delivered.extend(@content_of(bundle))

  whole = @contents.find_last_where(content => content.all(piece => @delivered.has(piece)))
  expect @open == whole.map(at => @revisions[at])
}

fn Trial.perform(edit self, step: Step) {
  match step {
    :publish(keeps, more) => @publish(keeps, more)
    :use_link(arrive) => {
      @account.hear_check_in(@family.inventory(@today))
      @reported = @delivered
      for bundle in @account.answer_check_in(@today) {
        @expect_all_lacked(bundle)
        pieces = bundle.pieces.filter(piece => arrive[piece % 2])
        @deliver(Bundle { ..bundle, pieces })
      }
    }
    :mail(room) => for bundle in @account.load_drive(@today, 0, room + 1) {
      @expect_all_lacked(bundle)
      @parcels.push(bundle)
    }
    :deliver(parcel) => if parcel < @parcels.size { @deliver(@parcels.remove(parcel)) }
    :end_day => {
      _ = @account.review_parcels(@today)
      @today += 1
    }
  }
}

test "in any order of events, just what's lacked is sent, and the newest whole revision opens" (
  due: UpToSeven,
  steps: List<Step>,
) {
  var trial = Trial(due)
  for step in steps { trial.perform(step) }

  // Every parcel that's still out goes missing.
  last_day = trial.today + 2 * days_for_post
  _ = trial.account.review_parcels(last_day)
  resent = trial.account.load_drive(last_day, 0, 100).flat_map(bundle => trial.content_of(bundle))
  expect resent
    == trial.contents[trial.contents.size - 1].filter(piece => not trial.reported.has(piece))
}
