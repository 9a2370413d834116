// These tests break each rule in `State.rules` on purpose. The mutations never do, so nothing else
// would notice if a rule were weakened or removed.
import ../share/itinerary { stay_at }

fn named(name: Name) -> Place { Place { name, latitude: none, longitude: none } }

fn lost_at(place_id: Str, day: Day) -> LostVisit { LostVisit.on(day, place_id) }

// Ann speaks for Galgallo, and Bo for Dida, whose plans have changed. Di speaks for Boru, which has
// made its stay at Korr longer, and has taken back dates at Kargi.
fn sample_state() -> State {
  var sample = State {}
  sample.places.insert("korr", named("Korr"))
  sample.places.insert("kargi", named("Kargi"))
  sample.walks.insert(("kargi", "korr"), 2)
  sample.stops.insert(10, SavedStop { place_id: "korr" })
  sample.stops.insert(13, SavedStop { place_id: "kargi" })
  for (contact, group) in [("ann", "galgallo"), ("bo", "dida"), ("di", "boru")] {
    sample.groups.insert(group, Group { name: group, waiting_since: -900 })
    sample.contacts.insert(contact, group)
  }

  for id in ["unused", "walked to", "stayed at"] { sample.places.insert(id, named(id)) }
  sample.walks.insert(("korr", "walked to"), 9)
  put_stay(edit sample, "stayed at")
  put_notice(edit sample, "dida", [lost_at("kargi", 6)])
  put_boru(edit sample, last: 9, began_with_last: 5, taken_back: ["kargi"])
  sample
}

// Returns whether the rules let this user make this edit. Lea is the only librarian.
fn is_allowed(user_id: Str, make_edit: fn(edit State)) -> Bool {
  role = if user_id == "lea" { Role.librarian } else { Role.contact }
  before = sample_state()
  var after = copy before, tx = saved_state.fake_tx(user_id, Moment.epoch(), role.rank())
  make_edit(edit after)
  saved_state.run_rules(before, after, edit tx)
  tx.broken_rule is none
}

fn is_only_for_librarians(make_edit: fn(edit State)) -> Bool {
  is_allowed("lea", make_edit) and not is_allowed("ann", make_edit)
}

test "only a librarian can set someone else's name" {
  expect is_allowed("ann", db => db.names.put("ann", "Ann"))
  expect is_only_for_librarians(db => db.names.put("bo", "Bo"))
}

test "only a librarian changes the plan" {
  expect is_only_for_librarians(db => db.places.put("korr", named("Korr wells")))
  expect is_only_for_librarians(db => db.walks.put(("kargi", "korr"), 1))
  expect is_only_for_librarians(db => db.groups.put("dida", Group {
    name: "Dida",
    waiting_since: -9,
  }))

  expect is_only_for_librarians(db => db.contacts.put("ann", "dida"))
  expect is_only_for_librarians(db => db.called_off.put("galgallo", Private("galgallo", CalledOff {
    visits: [],
  })))

  expect is_only_for_librarians(db => db.stops.put(20, SavedStop { place_id: "korr" }))
}

// Today is day 0.
test "a wait is only begun today or in the last 730 days" {
  id = each("dida", "new")
  group = Group { name: id, waiting_since: each(-731, -730, 0, 1) }
  expect is_allowed("lea", db => db.groups.put(id, group)) == (group.waiting_since is -730 | 0)
  expect is_allowed("lea", db => db.groups.put("boru", Group { name: "Boru", waiting_since: -900 }))
}

fn put_itinerary(edit db: State, group_id: Str, owner: Str) {
  db.itineraries.put(group_id, Private(owner, Itinerary {}))
  put_notice(edit db, group_id)
}

fn put_notice(edit db: State, group_id: Str, called_off: List<LostVisit> = []) {
  notice = SavedNotice {
    before: dates_in(db, group_id),
    missed: [],
    called_off,
    changed_by: "",
    changed_at: Moment.epoch(),
  }

  db.notices.put(group_id, Private(group_id, notice))
}

test "a contact changes only their own group's movements" {
  expect is_allowed(each("ann", "lea"), db => put_itinerary(edit db, "galgallo", "galgallo"))
  expect not is_allowed(each("bo", "cy"), db => put_itinerary(edit db, "galgallo", "galgallo"))
  expect not is_allowed(each("ann", "lea"), db => put_itinerary(edit db, "galgallo", "dida"))
}

test "stops allow for the walk between them" {
  expect is_allowed("lea", db => db.stops.put(16, SavedStop { place_id: "korr" }))
  expect not is_allowed("lea", db => db.stops.put(each(11, 15), SavedStop { place_id: "korr" }))
  expect not is_allowed("lea", db => db.walks.put(("kargi", "korr"), 3))
  expect not is_allowed("lea", db => db.walks.remove(("kargi", "korr")))
}

test "a contact's change leaves a notice, which only a librarian can clear" {
  unannounced = Private("galgallo", Itinerary {})
  expect is_only_for_librarians(db => db.itineraries.put("galgallo", unannounced))
  expect is_only_for_librarians(db => db.notices.remove("dida"))
  expect not is_allowed("bo", db => db.notices.remove("dida"))
  expect not is_allowed("bo", db => put_notice(edit db, "galgallo"))
}

// Boru's only stay is at Korr, from 1 March.
fn put_boru(edit db: State, last: Int, began_with_last: Int, taken_back: List<Text>) {
  db.itineraries.put("boru", Private("boru", Itinerary { stays: [stay_at("korr", 1, last)] }))
  before = Itinerary { stays: [stay_at("korr", 1, began_with_last)] }
  notice = SavedNotice {
    before,
    missed: [],
    taken_back,
    changed_by: "",
    changed_at: Moment.epoch(),
  }

  db.notices.put("boru", Private("boru", notice))
}

test "a notice names each place where dates are taken back" {
  user_id = each("di", "lea")
  expect is_allowed(user_id, db => put_boru(edit db, 12, 5, ["kargi"]))
  expect is_allowed(user_id, db => put_boru(edit db, 8, 5, ["kargi", "korr"]))
  expect not is_allowed(user_id, db => put_boru(edit db, 8, 5, ["kargi"]))
  expect not is_allowed(user_id, db => db.itineraries.remove("boru"))
}

test "a notice keeps its first dates and its places until it's cleared" {
  user_id = each("di", "lea")
  expect not is_allowed(user_id, db => put_boru(edit db, 9, 9, ["kargi"]))
  expect not is_allowed(user_id, db => put_boru(edit db, 9, 5, ["korr"]))
  expect is_allowed("lea", db => db.notices.remove("boru"))
}

test "a notice keeps the visits that a delay called off until it's cleared" {
  user_id = each("bo", "lea")
  expect is_allowed(user_id, db => put_notice(edit db, "dida", [
    lost_at("korr", 9), lost_at("kargi", 6),
  ]))
  expect not is_allowed(user_id, db => put_notice(edit db, "dida", [lost_at("korr", 9)]))
}

fn put_stay(edit db: State, place_id: Str) {
  db.itineraries.put("dida", Private("dida", Itinerary { stays: [stay_at(place_id, 1, 2)] }))
}

test "stops, walks and stays name places that exist" {
  expect is_allowed("lea", db => put_stay(edit db, "korr"))
  expect not is_allowed("lea", db => put_stay(edit db, "nowhere"))
  expect not is_allowed("lea", db => db.walks.put(("korr", "nowhere"), 1))
  expect not is_allowed("lea", db => {
    db.stops.remove(13)
    db.stops.put(10, SavedStop { place_id: "nowhere" })
  })
}

test "a place that's in use isn't removed" {
  expect is_allowed("lea", db => db.places.remove("unused"))
  expect not is_allowed("lea", db => db.places.remove(each("korr", "walked to", "stayed at")))
}
