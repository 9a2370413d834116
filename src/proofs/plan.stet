part of plan

// If these are the lines that a group's contacts read, they give just the days that are promised.
pub proof fn lines_give_the_promised_days(
  lines: [sightings.CalledOffLine],
  group_id: Text,
  db: State,
  today: Day,
) {
  spec itinerary = db.itinerary_of(group_id)

  require every visit: LostVisit {
    lines.any(line => line.visit == visit) == has_line(visit, group_id, db, today)
  }

  require every line in lines {
    every day: Day {
      (line.next_stop == day)
        == is_next_stop(day, line.visit.day(), line.visit.place_id(), itinerary, db, today)
    }
  }

  claim every day: Day {
    lines.any(line => line.next_stop == day) == is_promised(day, group_id, db, today)
  }

  prove every line in lines { has_line(line.visit, group_id, db, today) }
  prove every line in lines {
    if line.next_stop is some(day) { is_promised(day, group_id, db, today) }
  }
}
