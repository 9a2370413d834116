// The libraries that several features' scenes start from, on Monday 1 March 2027.
import server/scenarios { TestClient }
import ../share/days { march }
import ./account { signed_in }
import ./helpers {
  add_group, add_place, add_stops, clear_notices, set_waiting_since, staying, stopping,
}
import ./people { invited }
import ./stays
import ./walks

// Three places in a line, Korr –2– Kargi –3– Maikona, and two groups. Ann speaks for Galgallo,
// which has waited since 9 February, and Bo for Dida, which has waited since 24 February.
pub data Library {
  librarian: TestClient,
  ann: TestClient,
  ann_id: Text,
  bo: TestClient,
  galgallo: Text,
  dida: Text,
  korr: Text,
  kargi: Text,
  maikona: Text,
}

pub fn small_library() -> Library {
  librarian = signed_in("admin")
  [korr, kargi, maikona] =
    ["Korr", "Kargi", "Maikona"].map(name => add_place(librarian, name)) else never
  librarian.send(Server.walks.add(korr, kargi, 2))
  librarian.send(Server.walks.add(kargi, maikona, 3))
  galgallo = add_group(librarian, "Galgallo", waiting_since: march(-19))
  dida = add_group(librarian, "Dida", waiting_since: march(-4))
  ((ann, ann_id), (bo, _)) = (invited("ann", group_id: galgallo), invited("bo", group_id: dida))
  Library { librarian, ann, ann_id, bo, galgallo, dida, korr, kargi, maikona }
}

//           Korr         Kargi        Maikona
// Galgallo  1–6 March    7–20 March
// Dida                   3–8 March    10–30 March
// Stops     2 March      7 March      11 March, and Korr on 25 March, which meets nobody
pub fn busy_library() -> Library {
  it = small_library()
  it.ann.send(Server.stays.add(it.galgallo, staying(it.korr, 1, 6)))
  it.ann.send(Server.stays.add(it.galgallo, staying(it.kargi, 7, 20)))
  it.bo.send(Server.stays.add(it.dida, staying(it.kargi, 3, 8)))
  it.bo.send(Server.stays.add(it.dida, staying(it.maikona, 10, 30)))
  add_stops(it.librarian, [
    stopping(it.korr, 2),
    stopping(it.kargi, 7),
    stopping(it.maikona, 11),
    stopping(it.korr, 25),
  ])

  it
}

// This is `busy_library` with its notices cleared.
pub fn settled_library() -> Library {
  it = busy_library()
  clear_notices(it)
  it
}

// Every group has waited since 20 February, and there are no notices.
//
//           Korr        Kargi                     Maikona
// Galgallo  1–9 March
// Dida                  1–7 and 15–25 March
// Boru                  25–28 February            13–20 March
// Stops     3 March     27 Feb, 6 and 17 March    12 March
pub fn march_library() -> Library {
  it = small_library()
  for id in [it.galgallo, it.dida] { set_waiting_since(it.librarian, id, march(-8)) }
  boru = add_group(it.librarian, "Boru", waiting_since: march(-8))
  for (id, stay) in [
    (it.galgallo, staying(it.korr, 1, 9)),
    (it.dida, staying(it.kargi, 1, 7)),
    (it.dida, staying(it.kargi, 15, 25)),
    (boru, staying(it.kargi, -3, 0)),
    (boru, staying(it.maikona, 13, 20)),
  ] {
    it.librarian.send(Server.stays.add(id, stay))
  }

  planned = [(it.kargi, -1), (it.korr, 3), (it.kargi, 6), (it.maikona, 12), (it.kargi, 17)]
  add_stops(it.librarian, planned.map(((place_id, day)) => stopping(place_id, day)))
  clear_notices(it)
  it
}
