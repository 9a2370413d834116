import calls { Edit }
import server/scenarios { TestClient, wait }
import ../share/days { date_of, march }
import ./account { signed_in }
import ./groups { GroupDetails }
import ./main { play }
import ./stays { Library, small_library, staying }
import ./stops { add_stops, stopping }

pub fn plan_for(librarian: TestClient) -> Plan { librarian.send(Server.plan.whole()) }

//           Korr         Kargi        Maikona
// Galgallo  1–6 March    7–20 March
// Dida                   3–8 March    10–30 March
// Stops     2 March      7 March      11 March, and Korr on 25 March, which meets nobody
pub fn busy_library() -> Library {
  it = small_library()
  it.ann.send(Server.stays.add(it.galgallo, staying(it.korr, 1, 6)))
  it.ann.send(Server.stays.add(it.galgallo, staying(it.kargi, 7, 20)))
  it.bo.send(Server.stays.add(it.dida, staying(it.kargi, 3, 8)))
  it.bo.send(Server.stays.add(it.dida, staying(it.maikona, 10, 30)))
  add_stops(it.librarian, [
    stopping(it.korr, 2),
    stopping(it.kargi, 7),
    stopping(it.maikona, 11),
    stopping(it.korr, 25),
  ])

  it
}

fn waits_in(plan: Plan) -> List<Text> {
  plan.groups.map(group => "{group.name} {group.waits.map(it => "{it.days()}").join(" ")}")
}

test "the plan has each group's waits, with the longest first, as the days pass" with scenarios {
  play(() => {
    it = busy_library()
    expect waits_in(plan_for(it.librarian)) == ["Galgallo 21 5 18", "Dida 11 4 14"]
    wait(24h * 6)
    add_stops(signed_in("admin"), [stopping(it.kargi, 16)])
    expect waits_in(plan_for(signed_in("admin"))) == ["Dida 4 14", "Galgallo 9 9"]
  })
}

test "a visit still counts once it's too old to be listed" with scenarios {
  play(() => {
    it = small_library()
    it.ann.send(Server.stays.add(it.galgallo, staying(it.korr, -89, -80)))
    add_stops(it.librarian, [stopping(it.korr, -88), stopping(it.kargi, -85)])
    group = it.librarian.send(Server.groups.one(it.galgallo)).group
    earlier = GroupDetails { ..group.details, waiting_since: date_of(march(-300)) }
    _ = it.librarian.send(Server.groups.update(it.galgallo, Edit.of(group.details, earlier)))
    wait(24h * 12)
    plan = plan_for(signed_in("admin"))
    expect plan.stops.size == 1 and plan.groups[0].itinerary.stays.is_empty()
    expect waits_in(plan) == ["Galgallo 101", "Dida 17"]
  })
}
