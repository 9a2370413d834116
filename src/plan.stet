// The whole plan, which only a librarian sees.
import server/backend { Now, Staff }
import ../share/atlas { Walk }
import ../share/days { Day, today_at }
import ../share/route { Stop }
import ./places { PlaceName }
import ./state { State }

pub data Plan { today: Day, place_names: List<PlaceName>, walks: List<Walk>, stops: List<Stop> }

export query whole(_librarian: Staff, now: Now, db: State) -> Plan {
  Plan {
    today: today_at(now),
    place_names: places.names_in(db),
    walks: db.recorded_walks(),
    stops: db.route(),
  }
}
