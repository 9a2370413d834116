part of plan

// If these are the lines that a group's contacts read, they give just the days that are promised.
pub proof fn lines_give_the_promised_days(
  lines: [sightings.LostVisit],
  group_id: Text,
  db: State,
  today: Day,
) {
  spec itinerary = db.itinerary_of(group_id)

  require every day: Day, place_id: Text {
    lines.any(it => it.day == day and it.place_id == place_id)
      == has_line(day, place_id, group_id, db, today)
  }

  require every lost in lines {
    every day: Day {
      (lost.next_stop == day) == is_next_stop(day, lost.day, lost.place_id, itinerary, db, today)
    }
  }

  claim every day: Day {
    lines.any(lost => lost.next_stop == day) == is_promised(day, group_id, db, today)
  }

  prove every lost in lines { has_line(lost.day, lost.place_id, group_id, db, today) }
  prove every lost in lines {
    if lost.next_stop is some(day) { is_promised(day, group_id, db, today) }
  }
}
