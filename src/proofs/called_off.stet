part of called_off

// The days that a contact is given are just those whose stops no suggestion may move.
pub proof fn lines_give_the_promised_days(found: [Line], group_id: Text, db: State, today: Day) {
  require are_the_lines(found, group_id, :contact, db, today)
  claim every day: Day {
    found.any(line => line.next_stop == day) == is_promised(day, group_id, db, today)
  }
}

// These two are as much as the lines need to know of the route, and of a group's sightings.
pub spec fn are_saved(stops: [Stop], db: State) -> Bool {
  every day: Day, place_id: Text {
    sightings.has_stop(stops, day, place_id) == (db.stops.row(day)?.place_id == place_id)
  }
}

pub spec fn are_told_to(told: Sightings, group_id: Text, db: State, today: Day) -> Bool {
  (every day: Day, place_id: Text {
    if day >= today {
      told.has(day, place_id) == may_be_told(day, place_id, group_id, :contact, db)
    }
  })
    and every day: Day {
      if day >= today - 7 {
        told.visits.any(made => made.day == day) == is_met_on(day, group_id, db)
      }
    }
}
