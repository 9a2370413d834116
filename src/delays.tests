import calls { Edit, Seen }
import server/scenarios { anonymous }
import ../share/days { date_of, march }
import ./groups { GroupDetails, add_group }
import ./main { play }
import ./plan { plan_for }
import ./stays { Library, small_library, staying }
import ./stops { StopDetails, add_stops, stopping }
import ./notices

// Every group has waited since 20 February, and there are no notices.
//
//           Korr        Kargi                     Maikona
// Galgallo  1–9 March
// Dida                  1–7 and 15–25 March
// Boru                  25–28 February            13–20 March
// Stops     3 March     27 Feb, 6 and 17 March    12 March
pub fn march_library() -> Library {
  it = small_library()
  for id in [it.galgallo, it.dida] {
    was = it.librarian.send(Server.groups.one(id)).group.details
    now = GroupDetails { ..was, waiting_since: date_of(march(-8)) }
    _ = it.librarian.send(Server.groups.update(id, Edit.of(was, now)))
  }

  boru = add_group(it.librarian, "Boru", waiting_since: march(-8))
  for (id, stay) in [
    (it.galgallo, staying(it.korr, 1, 9)),
    (it.dida, staying(it.kargi, 1, 7)),
    (it.dida, staying(it.kargi, 15, 25)),
    (boru, staying(it.kargi, -3, 0)),
    (boru, staying(it.maikona, 13, 20)),
  ] {
    it.librarian.send(Server.stays.add(id, stay))
  }

  planned = [(it.kargi, -1), (it.korr, 3), (it.kargi, 6), (it.maikona, 12), (it.kargi, 17)]
  add_stops(it.librarian, planned.map(((place_id, day)) => stopping(place_id, day)))
  clear_notices(it)
  it
}

pub fn clear_notices(it: Library) {
  for listed in it.librarian.send(Server.notices.list()) {
    it.librarian.send(Server.notices.settle(Seen.of(listed.notice), none))
  }
}

// The day counts from the start of March.
pub fn running_late(place_id: Str, day: Int, days: DaysLate) -> Delay {
  Delay { cause: :late(LateStop { day: march(day), place_id, days }), moves_fixed: false }
}

// The walk from Kargi to Maikona.
fn flood(it: Library, new_days: WalkDays?) -> Delay {
  walk = Walk { from: it.maikona, to: it.kargi, days: 3 }
  Delay { cause: :walk(WalkChange { walk, new_days }), moves_fixed: false }
}

pub fn change_stop(it: Library, was: StopDetails, now: StopDetails) {
  _ = it.librarian.send(Server.stops.update(was.day.day_number(), Edit.of(was, now)))
}

fn fix_maikona(it: Library) {
  change_stop(it, stopping(it.maikona, 12), StopDetails {
    ..stopping(it.maikona, 12),
    is_fixed: true,
  })
}

fn preview_of(it: Library, wanted: Delay) -> Preview {
  it.librarian.send(Server.delays.preview(wanted))
}

test "a preview has the stops that move, and each group's visits and longest wait" with scenarios {
  play(() => {
    it = march_library()
    before = plan_for(it.librarian)
    Preview { outcome, groups } = preview_of(it, running_late(it.korr, 3, 3))
    expect outcome.moves == [
      Move { day: march(3), place_id: it.korr, new_day: march(6) },
      Move { day: march(6), place_id: it.kargi, new_day: march(9) },
      Move { day: march(12), place_id: it.maikona, new_day: march(13) },
    ]

    expect groups.map(group => "{group.name} {group.wait_before.days()} {group.wait_after.days()}")
      == ["Dida 14 25", "Boru 18 14", "Galgallo 14 14"]
    expect outcome.visits == [
      VisitChanges { group_id: it.galgallo, lost: [], gained: [], shifted: [march(3)] },
      VisitChanges { group_id: it.dida, lost: [march(6)], gained: [], shifted: [] },
      VisitChanges { group_id: groups[1].id, lost: [], gained: [march(12)], shifted: [] },
    ]

    expect plan_for(it.librarian) == before
  })
}

test "a refusal names the stop or the walk that's in the way" with scenarios {
  play(() => {
    it = march_library()
    expect preview_of(it, flood(it, none)) fails e
      and e.message
        == "No recorded walk leads from Kargi to Maikona, for the stops on Sat 6 Mar and Fri 12 Mar."
    fix_maikona(it)
    expect preview_of(it, running_late(it.korr, 3, 4)) fails e
      and e.message == "The fixed stop at Maikona on Fri 12 Mar can't be reached in time."
    add_stops(it.librarian, [stopping(it.korr, 180)])
    expect preview_of(it, running_late(it.korr, 180, 1)).outcome.moves.size == 1
    expect preview_of(it, running_late(it.korr, 180, 2)) fails e
      and e.message == "The stop at Korr on Fri 27 Aug would be over 180 days ahead."
  })
}

test "a late stop is one that's in the plan, from seven days ago onward" with scenarios {
  play(() => {
    it = march_library()
    add_stops(it.librarian, [stopping(it.kargi, -7), stopping(it.kargi, -6)])
    expect preview_of(it, running_late(it.kargi, -6, 1)).outcome.moves.size == 1
    expect preview_of(it, running_late(it.kargi, -7, 1)) fails e
      and e.message == "A stop from more than 7 days ago can't be called late."
    for day in [4, 6] {
      expect preview_of(it, running_late(it.korr, day, 1)) fails e and e.kind is :not_found
    }
  })
}

test "only a librarian can preview a delay" with scenarios {
  play(() => {
    it = march_library()
    asking = Server.delays.preview(running_late(it.korr, 3, 1))
    expect it.ann.send(asking) fails e and e.kind is :forbidden
    expect anonymous().send(asking) fails e and e.kind is :signed_out
  })
}
