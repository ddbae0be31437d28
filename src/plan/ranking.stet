// Decides which of a family's lessons need a drive, and where they stand in the order for one.
import ../forecast { Forecast }
import ../lessons { Day, LessonId }
import ../need { Need }
import ./queue { Queue, link_queue }
import ./rounds { keep_backups, triage }

// What the school goes by as it decides on a drive for one family today.
pub data Situation {
  needs: List<Need>,
  forecast: Forecast,
  arrives: Day,  // when a drive that's mailed today should have come
}

// Where a lesson stands in the link's queue. `ahead` is the number of pieces that go before it.
data Place { ahead: Size, is_late: Bool }

// The link `is_busy` if it has chosen anything to bring on time, even a backup.
pub type Outlook { places: Map<LessonId, Place>, is_busy: Bool }

// A lesson that's in the queue in two revisions is left with the place of its newest.
pub fn link_outlook(situation: Situation) -> Outlook {
  Queue { chosen, late } = link_queue(situation.needs, situation.forecast, :among_the_late)
  first_late = chosen.size
  var places = Map<LessonId, Place>(), ahead = 0
  for at, need in chosen + late {
    places[need.lesson] = Place { ahead, is_late: at >= first_late }
    ahead += need.size()
  }

  Outlook { places, is_busy: not chosen.is_empty() }
}

// How many pieces the link can be relied on to bring from this place by `day`. That's at half its
// strength, and without the reserve if the lesson is late.
fn Place.room_by(self, day: Day, forecast: Forecast) -> Int {
  at_half = forecast.halved().pieces_by(day)
  room = if @is_late { min(at_half, forecast.spare_by(day)) } else { at_half }
  room - @ahead
}

// As long as the post is allowed has passed since the lesson's unit began, and since its newest
// revision was published.
fn has_waited_for_link(need: Need, situation: Situation) -> Bool {
  today = situation.forecast.today
  today - max(need.due + 1, need.revision.published) >= situation.arrives - today
}

// From its place on the link, the lesson's unposted pieces can't be relied on to come by its day,
// or as soon as a drive `arrives` if that's later. But a forecast can't see the lessons that are
// yet to be published, and those can keep a late one waiting for ever, so its wait has a limit too.
pub spec fn needs_drive(need: Need, situation: Situation) -> Bool {
  outlook = link_outlook(situation)
  rest = need.unposted() else return false
  has_room = outlook.places.get(need.lesson) is some(place)
    and rest.size() <= place.room_by(max(need.due, situation.arrives), situation.forecast)
  not has_room or outlook.is_busy and has_waited_for_link(need, situation)
}

// The code's own test of `needs_drive`. `rest` is the part of a need that's in no parcel. Asking
// for a drive and loading it both go by this, so a drive has what it was mailed for.
pub fn Outlook.calls_for_drive(self, rest: Need, situation: Situation) -> Bool {
  room = @places[rest.lesson].room_by(max(rest.due, situation.arrives), situation.forecast)
  rest.size() > room or @is_busy and has_waited_for_link(rest, situation)
}

// Where a lesson that needs a drive stands in the order for one. The least goes first, so `due`
// only settles a tie. It may be long past.
pub data Rank { is_update: Bool, due: Day }

pub Rank is Ordered

pub fn Rank.of(need: Need) -> Rank { Rank { is_update: need.is_update, due: need.due } }

// The claims use this in place of `Rank.of`, and `comes_before` in place of `<`, so that a slip in
// either of those can't change the claims too.
pub spec fn rank_when_needed(need: Need) -> Rank {
  Rank { is_update: need.is_update, due: need.due }
}

// Updates come after all other lessons, and each kind goes earliest first.
pub spec fn Rank.comes_before(self, other: Rank) -> Bool {
  if @is_update == other.is_update { @due < other.due } else { other.is_update }
}

// Returns the rank of the first lesson that needs a drive, or none if the link can do without one.
pub fn drive_rank(situation: Situation) -> Rank? {
  // It has that lesson's own day, however long ago that was, and however long the post takes.
  claim every need in situation.needs {
    if needs_drive(need, situation) {
      result is some(rank) and not rank_when_needed(need).comes_before(rank)
    }
  }

  claim if result is some(rank) {
    any need in situation.needs {
      rank_when_needed(need) == rank and needs_drive(need, situation)
    }
  }

  // It asks for one whenever the link at half strength can't bring a need's unposted pieces.
  claim every need in situation.needs {
    if need.unposted() is some(rest)
        and rest.size() > situation.forecast.halved().pieces_by(max(need.due, situation.arrives)) {
      result is some(rank) and not rank_when_needed(need).comes_before(rank)
    }
  }

  // It asks for one once a late lesson has waited as long as the post takes, if the link has chosen
  // anything to bring on time.
  spec chosen =
    keep_backups(triage(situation.needs, situation.forecast).in_time, situation.forecast)
  spec since = situation.forecast.today - (situation.arrives - situation.forecast.today)
  claim every need in situation.needs {
    if need.unposted() is not none
        and need.due < since
        and need.revision.published <= since
        and chosen.size > 0 {
      result is some(rank) and not rank_when_needed(need).comes_before(rank)
    }
  }

  // This doesn't take the first of `cargo_of`, because it runs for every family on each day that a
  // drive is free, and sorting the whole load made a year with few drives a quarter slower.
  outlook = link_outlook(situation)
  var first: Rank? = none
  for at, need in situation.needs {
    invariant every done in situation.needs[..at] {
      if needs_drive(done, situation) {
        first is some(rank) and not rank_when_needed(done).comes_before(rank)
      }
    }

    invariant if first is some(rank) {
      any done in situation.needs[..at] {
        rank_when_needed(done) == rank and needs_drive(done, situation)
      }
    }

    rest = need.unposted() else continue
    if not outlook.calls_for_drive(rest, situation) { continue }
    own = Rank.of(rest)
    first = min(own, first else own)
  }

  first
}
