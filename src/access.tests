import calls { Edit, Seen }
import server/access_test { Customer }
import server/scenarios { Reply, TestClient, anonymous }
import server/two_worlds
import ../share/atlas { Walk }
import ../share/days { march }
import ./account { joined, signed_in }
import ./delays { Delay, Outcome, WalkChange }
import ./groups { GroupDetails }
import ./helpers {
  add_group, add_stops, group_details, make_delay, plan_for, running_late, staying, stopping,
}
import ./main { play }
import ./news { Notice }
import ./notices
import ./people { invited }
import ./places { PlaceDetails }
import ./sample
import ./seasons { Library, small_library }
import ./state { Name, Note }
import ./stays { StayDetails }
import ./stops { StopDetails }
import ./walks

// This fails if a user can see or change what's another's, or use what's only for staff. It finds
// each export by itself, and the list has what's meant for everyone.
test "each route keeps users apart" with scenarios {
  set_time_limit(5m)
  access_test.run(play_with_places, set_up_users, [
    :shared("/_calls/account/join"),
    :shared("/_calls/reset/*"),
  ])
}

// The test above lets a `:shared` route send anything. This one plays a scene twice, changing only
// a secret, and fails if any route then sends an outsider something different. So do the next
// five.
test "only staff can tell what a member's email address is" with scenarios {
  set_time_limit(5m)
  two_worlds.run(play, worlds => {
    (admin, (bo, _)) = (signed_in("admin"), invited("bo"))
    _ = worlds.secretly_either(
      owner: admin,
      outsiders: [bo, anonymous()],
      () => admin.post_call(Server.people.invite("Ann", "ann@example.com", :contact)),
      () => admin.post_call(Server.people.invite("Ann", "amy@example.com", :contact)),
    )

    for outsider in [bo, anonymous()] {
      try_librarians_calls(outsider, "", Walk { from: "", to: "", days: 1 })
    }
  })
}

test "a contact can't tell anything about another group's movements" with scenarios {
  set_time_limit(5m)
  two_worlds.run(play, worlds => {
    it = small_library()
    it.bo.send(Server.stays.add(it.dida, staying(it.korr, 1, 9)))
    _ = worlds.secretly(owner: it.ann, outsiders: [it.bo, anonymous()], () => {
      it.ann.post_call(Server.stays.add(it.galgallo, staying(it.korr, 3, 12)))
    })

    // An id that counted the rows before it would show in this stay.
    it.bo.send(Server.stays.add(it.dida, staying(it.korr, 10, 12)))
    for outsider in [it.bo, anonymous()] {
      try_librarians_calls(outsider, it.galgallo, Walk { from: it.korr, to: it.kargi, days: 2 })
    }
  })
}

// A contact who says that their group will be there too is told of the stop, as they have to be.
test "a contact isn't told of a stop that's away from their own group's stays" with scenarios {
  set_time_limit(5m)
  entering_dates: [Str] = ["POST /_calls/stays/add", "POST /_calls/stays/update"]
  two_worlds.run(play, except: entering_dates, worlds => {
    it = small_library()
    it.bo.send(Server.stays.add(it.dida, staying(it.korr, 1, 9)))
    it.ann.send(Server.stays.add(it.galgallo, staying(it.kargi, 3, 12)))
    it.librarian.send(Server.stops.add(stopping(it.korr, 2)))
    _ = worlds.secretly(owner: it.librarian, outsiders: [it.bo], () => {
      it.librarian.post_call(Server.stops.add(stopping(it.kargi, 6)))
    })

    try_librarians_calls(it.bo, it.galgallo, Walk { from: it.korr, to: it.kargi, days: 2 })
  })
}

test "a contact can't tell what a delay did to another group's visit" with scenarios {
  set_time_limit(5m)
  entering_dates: [Str] = ["POST /_calls/stays/add", "POST /_calls/stays/update"]
  two_worlds.run(play, except: entering_dates, worlds => {
    it = small_library()
    it.bo.send(Server.stays.add(it.dida, staying(it.korr, 1, 9)))
    it.ann.send(Server.stays.add(it.galgallo, staying(it.kargi, 3, 12)))
    add_stops(it.librarian, [stopping(it.korr, 2), stopping(it.kargi, 6), stopping(it.kargi, 7)])
    shown = it.librarian.send(Server.delays.preview(running_late(it, it.kargi, 6, 6)))
    _ = worlds.secretly(owner: it.librarian, outsiders: [it.bo], () => {
      it.librarian.post_call(Server.delays.confirm(Seen.of(shown.outcome)))
    })

    try_librarians_calls(it.bo, it.galgallo, Walk { from: it.korr, to: it.kargi, days: 2 })
  })
}

test "a called-off line doesn't give away a stop that's far from the group's dates" with scenarios {
  set_time_limit(5m)
  entering_dates: [Str] = ["POST /_calls/stays/add", "POST /_calls/stays/update"]
  two_worlds.run(play, except: entering_dates, worlds => {
    it = small_library()
    it.bo.send(Server.stays.add(it.dida, staying(it.korr, 1, 3)))
    it.bo.send(Server.stays.add(it.dida, staying(it.korr, 30, 35)))
    add_stops(it.librarian, [stopping(it.korr, 2)])
    make_delay(it, running_late(it, it.korr, 2, 28))
    _ = worlds.secretly(owner: it.librarian, outsiders: [it.bo], () => {
      it.librarian.post_call(Server.stops.add(stopping(it.korr, 11)))
    })

    try_librarians_calls(it.bo, it.galgallo, Walk { from: it.korr, to: it.kargi, days: 2 })
  })
}

test "a contact can't tell another group's name, or what a librarian's notes say" with scenarios {
  set_time_limit(5m)
  two_worlds.run(play, worlds => {
    it = small_library()
    it.bo.send(Server.stays.add(it.dida, staying(it.korr, 1, 9)))
    _ = worlds.secretly_either(
      owner: it.librarian,
      outsiders: [it.bo],
      () => write_everywhere(it, "Boru"),
      () => write_everywhere(it, "Guyo camp"),
    )

    try_librarians_calls(it.bo, it.galgallo, Walk { from: it.korr, to: it.kargi, days: 2 })
  })
}

// Gives Galgallo this name, and puts it in the notes on Dida, on Korr and on a stop there.
fn write_everywhere(it: Library, name: Name) -> Reply {
  note = Note.of(name) else never
  for id in [it.galgallo, it.dida] {
    was = group_details(it.librarian, id)
    now = GroupDetails { ..was, name: if id == it.dida { was.name } else { name }, note }
    _ = it.librarian.send(Server.groups.update(id, Edit.of(was, now)))
  }

  korr = PlaceDetails { name: "Korr" }
  _ = it.librarian.send(Server.places.update(it.korr, Edit.of(korr, PlaceDetails { ..korr, note })))
  it.librarian.post_call(Server.stops.add(StopDetails { ..stopping(it.korr, 2), note }))
}

// two_worlds can't make up these calls, since they only work on an empty library or with a row as
// it was seen. It compares the refusals.
fn try_librarians_calls(outsider: TestClient, group_id: Text, walk: Walk) {
  notice = Notice { group_id, changes: [], missed: [], called_off: [], taken_back: [] }
  place = places.Place { id: walk.from, details: PlaceDetails { name: "Korr" } }
  change = WalkChange { walk, new_days: 30 }
  delay = Delay { cause: :walk(change), moves_fixed: false }
  replies = [
    outsider.post_call(Server.delays.needed_for(change)),
    outsider.post_call(Server.delays.preview(delay)),
    outsider.post_call(Server.delays.confirm(Seen.of(Outcome { delay, moves: [], visits: [] }))),
    outsider.post_call(Server.sample.load()),
    outsider.post_call(Server.sample.remove()),
    outsider.post_call(Server.notices.settle(Seen.of(notice), none)),
    outsider.post_call(Server.places.remove(Seen.of(place))),
    outsider.post_call(Server.walks.remove(Seen.of(walk))),
  ]

  expect replies.all(reply => reply.status() is 401 | 403)
}

// List what a lower role may use after `except`, so that a route that's added later is refused too.
const only_for_admins = """
  /_calls/people/* except /_calls/people/list /_calls/people/invite /_calls/people/withdraw
  /_calls/people/set_disabled /_calls/people/set_group
  """

// This is called for each of two groups, on one server. If the test can't make an export work, it
// prints a line to add here, and a release waits for that.
fn set_up_users(name: Str) -> Customer {
  (signed_out, admin) = (joined("old-{name}"), signed_in("admin"))
  expect signed_out.post("/_calls/sign_out", "").status() == 204
  ((clerk, _), (leaver, leaver_id)) =
    (invited("clerk-{name}", :librarian), invited("left-{name}", :librarian))
  contact = contact_with_a_stay(admin, name)
  add_last_stop(admin)
  map_a_place(admin)
  Customer {
    people: [contact],
    staff: [copy admin, copy clerk],  // They may see every group's data.
    staff_only: [
      "/_calls/people/*", "/_calls/places/*", "/_calls/walks/*", "/_calls/groups/*",
      "/_calls/stops/*", "/_calls/plan/*", "/_calls/sample/*", "/_calls/notices/*",
      "/_calls/suggestions/*", "/_calls/delays/*",
    ],
    refused: [(signed_out, "/_calls/account/me"), (clerk, only_for_admins)],
    leavers: [(leaver, admin.new_call(Server.people.set_disabled(leaver_id, true)))],
  }
}

// The list of places is the same for everyone, so it's there before either group.
fn play_with_places(scene: fn()) {
  play(() => {
    admin = signed_in("admin")
    _ = admin.send(Server.places.add(PlaceDetails { name: "Korr", latitude: 2.0, longitude: 37.5 }))
    _ = admin.send(Server.places.add(PlaceDetails { name: "Kargi" }))
    scene()
  })
}

fn contact_with_a_stay(admin: TestClient, name: Str) -> TestClient {
  (place_id, group_id) = (admin.send(Server.places.list())[0].id, add_group(admin, "{name} camp"))
  (contact, _) = invited(name, group_id: group_id)

  // The groups' visits are a month apart, so that neither is told of the other's.
  day = 30 + 30 * (access_test.names.find(name) else never)
  admin.send(Server.stops.add(stopping(place_id, day + 1)))
  contact.send(Server.stays.add(group_id, staying(place_id, day, day)))
  listed =
    admin.send(Server.notices.list()).first_where(it => it.notice.group_id == group_id) else never
  admin.send(Server.notices.settle(Seen.of(listed.notice), listed.offers[0].suggestion))

  contact.send(Server.stays.add(group_id, StayDetails { ..staying(place_id, 1, 9), note: name }))
  contact
}

// The search for requests may not find a stop that fits the route. This one needs no walk, and is
// long after the stays, so that neither group is told of it.
fn add_last_stop(admin: TestClient) {
  plan = plan_for(admin)
  place_id = plan.stops.last()?.place_id else plan.place_names[0].id
  last_day = max(plan.stops.last()?.day else 0, march(100))
  admin.send(Server.stops.add(stopping(place_id, last_day + 1 - march(0))))
}

// The search changes one input at a time, and a position takes two. This place is removed again,
// since every contact would see it, so its walk is sent here too.
fn map_a_place(admin: TestClient) {
  first = PlaceDetails { name: "Balesa", latitude: 3.6, longitude: 37.3 }
  id = admin.send(Server.places.add(first))
  details = admin.send(Server.places.update(id, Edit.of(first, PlaceDetails {
    ..first,
    latitude: 3.7,
    longitude: 37.4,
  })))

  from = admin.send(Server.places.list()).first_where(place => place.id != id)?.id else never
  admin.send(Server.walks.add(from, id, 2))
  days = admin.send(Server.walks.update(from, id, Edit.of(2, 3)))
  admin.send(Server.walks.remove(Seen.of(Walk { from, to: id, days })))
  admin.send(Server.places.remove(Seen.of(places.Place { id, details })))
}
