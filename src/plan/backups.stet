// Chooses which of a parcel's lessons the link goes on sending.
import ../forecast { Forecast }
import ../lessons { Day, LessonId }
import ../need { Need }
import ./rounds { fit_unbacked, is_hopeless, triage }

// Returns what the link is to back up of a parcel that's mailed today: the lessons that it can
// easily bring, if a replacement for the parcel would be too late for them. That's judged at half
// its strength, so that it keeps room for rescues.
pub fn backups_for(needs: [Need], forecast: Forecast, replacement_arrives: Day) -> List<Need> {
  claim every backup in result {
    backup.due < replacement_arrives and any need in needs { backup.is_unposted_part_of(need) }
  }

  // Each of them would be on time, so none is of a late lesson.
  claim fit_unbacked(result, forecast.halved())
  claim every backup in result { backup.backed_up.is_empty() and backup.due >= forecast.today }

  // Nothing but the other backups, of lessons that are due no later, can cost a lesson its own.
  claim every need in needs {
    if need.unposted() is some(rest) and need.due < replacement_arrives {
      rest.is_among(result) or is_hopeless(rest, result, forecast.halved())
    }
  }

  at_risk = needs.filter(need => need.due < replacement_arrives).filter_map(need => need.unposted())
  prove every rest in at_risk { rest.older is none }
  sorted = triage(at_risk, forecast.halved())
  prove every lesson: LessonId { not sorted.outdated.has(lesson) }
  sorted.in_time
}
