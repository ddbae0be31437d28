part of queue

proof fn queue_is_drawn_from(needs: [Need], chosen: [Need], late: [Need], forecast: Forecast) {
  require every part in chosen {
    part.size() <= forecast.pieces_by(part.due)
      and any need in needs { part.saves(need) or part.is_fallback_of(need) }
  }

  require every wanted in late {
    any need in needs { wanted.is_part_of(need) }
  }

  claim is_drawn_queue(chosen + late, needs, forecast)
}

proof fn queue_has_each_need(needs: [Need], chosen: [Need], unsaved: [Need], late: [Need]) {
  require every need in needs {
    need.is_queued(chosen) or need.is_among(unsaved) or has_fallback(need.lesson, needs, chosen)
  }

  require every need in unsaved { need.is_queued(late) }
  claim every need in needs {
    need.is_queued(chosen + late) or has_fallback(need.lesson, needs, chosen + late)
  }
}

proof fn queue_has_no_lesson_twice(sorted: Triage, chosen: [Need], unsaved: [Need], late: [Need]) {
  require sorted.has_no_clash() and are_distinct(chosen) and are_distinct(late)
  require are_parts_of(chosen, sorted.in_time)
  require every need in unsaved {
    need.is_among(sorted.too_late) and not sorted.outdated.has(need.lesson)
  }

  require every wanted in late {
    any need in unsaved { wanted.is_part_of(need) }
  }

  claim are_distinct(chosen + late)
}
