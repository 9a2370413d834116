import tasks
import test_tabs { css }
import server/scenarios { TestClient, becomes_true, kill, start, wait }
import ../share/days { march }
import ./account { signed_in }
import ./helpers {
  add_group, add_place, add_stops, change_stay, clear_notices, make_delay, notices_for, plan_for,
  remove_place, remove_stay, remove_stop, running_late, staying, stays_of, stopping,
}
import ./main { play }
import ./news { StayChange }
import ./seasons { Library, march_library, settled_library, small_library }
import ./stays { StayDetails }

// In `settled_library`, Dida's stay at position 1 is at Maikona from 10 to 30 March, where the
// library stops on the 11th.
test "when a group will miss a stop, the librarian's open plan says so and suggests another"
    with scenarios, test_tabs {
  play(() => {
    it = settled_library()
    tab = it.librarian.open_tab("/plan")
    expect tab.count(css(".notice")) == 0
    change_stay(it.bo, it.dida, staying(it.maikona, 14, 30), position: 1)
    expect becomes_true(15s, () => tab.count(css(".notice")) == 1)
    expect tab.texts(css(".changes li")) == ["Maikona, 14 Mar – 30 Mar, instead of 10 Mar – 30 Mar"]
    expect tab.texts(css(".lost")) == ["The stop at Maikona on Thu 11 Mar no longer meets them."]
    expect tab.texts(css(".offers strong"))
      == ["Move the 11 Mar stop at Maikona to Tue 16 Mar", "Add a stop at Maikona on Tue 16 Mar"]

    tab.click("Move the 11 Mar stop at Maikona to Tue 16 Mar")
    expect tab.count(css(".notice")) == 0
    expect tab.texts(css(".stop .date-tile b")) == ["2 Mar", "7 Mar", "16 Mar", "25 Mar"]
  })
}

test "a notice lists stays that were added and removed, and can be cleared with no new stop"
    with scenarios, test_tabs {
  play(() => {
    it = settled_library()
    remove_stay(it.bo, it.dida)
    it.bo.send(Server.stays.add(it.dida, staying(it.korr, 1, 3)))
    tab = it.librarian.open_tab("/plan")
    expect tab.texts(css(".changes li"))
      == ["No longer Kargi, 3 Mar – 8 Mar", "New: Korr, 1 Mar – 3 Mar"]
    expect tab.texts(css(".lost")) == ["The stop at Kargi on Sun 7 Mar no longer meets them."]
    tab.click("Leave the route as it is for Dida")
    expect tab.count(css(".notice")) == 0 and plan_for(it.librarian).stops.size == 4
  })
}

test "a lost visit outlasts a restart and a further change, until the change is undone"
    with scenarios {
  play(() => {
    it = settled_library()
    change_stay(it.bo, it.dida, staying(it.maikona, 14, 30), position: 1)
    kill()
    start([])
    change_stay(it.bo, it.dida, staying(it.maikona, 15, 30), position: 1)
    expect notices_for(it.librarian)[0].missed.size == 1
    change_stay(it.bo, it.dida, staying(it.maikona, 10, 30), position: 1)
    expect notices_for(it.librarian).is_empty()
  })
}

test "undoing a change is news if a stop has been planned around it" with scenarios {
  play(() => {
    it = settled_library()
    change_stay(it.bo, it.dida, staying(it.maikona, 10, 40), position: 1)
    add_stops(it.librarian, [stopping(it.maikona, 35)])
    change_stay(it.bo, it.dida, staying(it.maikona, 10, 30), position: 1)
    [notice] = notices_for(it.librarian) else never
    expect notice.changes.is_empty() and notice.missed.size == 1
  })
}

test "a notice isn't cleared by a contact, or by a librarian who hasn't seen all of it"
    with scenarios {
  play(() => {
    it = settled_library()
    change_stay(it.bo, it.dida, staying(it.maikona, 10, 25), position: 1)
    clearing = Server.notices.settle(Seen.of(notices_for(it.librarian)[0]), none)
    expect it.bo.send(clearing) fails e and e.kind is :forbidden
    change_stay(it.bo, it.dida, staying(it.maikona, 14, 25), position: 1)
    expect it.librarian.send(clearing) fails e and e.code == "changed_elsewhere"
    expect notices_for(it.librarian).size == 1
  })
}

test "a change that costs no visit is folded away" with scenarios, test_tabs {
  play(() => {
    it = settled_library()
    change_stay(it.bo, it.dida, staying(it.maikona, 11, 30), position: 1)
    tab = it.librarian.open_tab("/plan")
    expect not tab.is_visible("Dida has new plans")
    tab.click("Less urgent: new plans from 1 group")
    expect tab.is_visible("Dida has new plans") and tab.count(css(".lost")) == 0
  })
}

test "a notice's suggestion makes up for the lost visit, though another wait is longer"
    with scenarios {
  play(() => {
    it = settled_library()
    change_stay(it.bo, it.dida, staying(it.maikona, 10, 90), position: 1)
    add_stops(it.librarian, [stopping(it.maikona, 80), stopping(it.maikona, 90)])
    change_stay(it.bo, it.dida, staying(it.maikona, 10, 88), position: 1)
    [listed] = it.librarian.send(Server.notices.list()) else never
    expect listed.offers[0].suggestion.stop.day == march(85)
  })
}

test "a stop that has passed is no longer called lost" with scenarios {
  play(() => {
    it = settled_library()
    change_stay(it.bo, it.dida, staying(it.maikona, 14, 30), position: 1)
    wait(24h * 11)
    expect notices_for(signed_in("admin"))[0].missed.is_empty()
  })
}

// Dida's new dates miss the stop at Maikona on 11 March, and they still have one on the 7th.
test "a lost visit is still listed after its stop is moved for another group"
    with scenarios, test_tabs {
  play(() => {
    it = settled_library()
    change_stay(it.bo, it.dida, staying(it.maikona, 14, 30), position: 1)
    moving = it.librarian.send(Server.suggestions.for_group(it.galgallo))[0].suggestion
    expect moving.replaces?.day == march(11)
    it.librarian.send(Server.suggestions.accept(it.galgallo, moving))
    tab = it.librarian.open_tab("/plan")
    expect tab.texts(css(".urgent .lost")) == [
      "Their new plans missed the stop at Maikona on Thu 11 Mar, which has since been moved or removed.",
    ]
  })
}

test "undoing a change is news if the stop that it missed has been given up" with scenarios {
  play(() => {
    it = settled_library()
    change_stay(it.bo, it.dida, staying(it.maikona, 14, 30), position: 1)
    remove_stop(it.librarian, 11)
    change_stay(it.bo, it.dida, staying(it.maikona, 10, 30), position: 1)
    expect notices_for(it.librarian).map(notice => notice.missed.map(visit => visit.day()))
      == [[march(11)]]

    add_stops(it.librarian, [stopping(it.maikona, 11)])
    expect notices_for(it.librarian).is_empty()
  })
}

// Galgallo's only stay is at Balesa, where the library stops, and the librarian has seen that.
fn balesa_library() -> Library {
  it = small_library()
  balesa = add_place(it.librarian, "Balesa")
  it.ann.send(Server.stays.add(it.galgallo, staying(balesa, 1, 9)))
  clear_notices(it)
  add_stops(it.librarian, [stopping(balesa, 5)])
  it
}

fn give_up_balesa(it: Library) {
  remove_stop(it.librarian, 5)
  remove_place(it.librarian, "Balesa")
}

test "a notice says so if a place that it names has been removed" with scenarios, test_tabs {
  play(() => {
    it = balesa_library()
    remove_stay(it.ann, it.galgallo)
    give_up_balesa(it)
    expect it.librarian.open_tab("/plan").texts(css(".changes li"))
      == ["No longer a removed place, 1 Mar – 9 Mar"]
  })
}

test "no part of a notice leaves a removed place blank" with scenarios, test_tabs {
  play(() => {
    it = balesa_library()
    if each(true, false) {
      remove_stay(it.ann, it.galgallo)
    } else {
      change_stay(it.ann, it.galgallo, staying(it.korr, 1, 9))
    }

    give_up_balesa(it)
    [change, loss] = it.librarian.open_tab("/plan").texts(css(".changes li, .lost")) else never
    expect change.contains("a removed place") and loss.contains("a removed place")
  })
}

// ## Dates that are taken back

// The stops are Korr on 3 March and Kargi on the 10th. Galgallo is at Korr from 1 to 9 March, and
// has no notice.
fn two_stop_library() -> Library {
  it = small_library()
  it.ann.send(Server.stays.add(it.galgallo, staying(it.korr, 1, 9)))
  clear_notices(it)
  add_stops(it.librarian, [stopping(it.korr, 3), stopping(it.kargi, 10)])
  it
}

test "a contact who finds a stop with dates that they take back leaves a notice"
    with scenarios, test_tabs {
  play(() => {
    it = two_stop_library()
    it.ann.send(Server.stays.add(it.galgallo, staying(it.kargi, 13, 15)))
    told = it.ann.send(Server.stays.of_group(it.galgallo)).library
    expect told.near_misses.map(stop => stop.day) == [march(10)]
    remove_stay(it.ann, it.galgallo, position: 1)
    expect notices_for(it.librarian).size == 1

    kill()
    start([])
    tab = it.librarian.open_tab("/plan")
    expect not tab.is_visible("Galgallo has new plans")
    tab.click("Less urgent: new plans from 1 group")
    expect tab.texts(css(".taken-back")) == ["Dates were entered and then taken back at Kargi."]
    expect tab.count(css(".changes li, .lost")) == 0
    tab.click("Leave the route as it is for Galgallo")
    expect tab.count(css(".notice")) == 0 and notices_for(it.librarian).is_empty()
  })
}

fn enter_and_remove(it: Library, details: StayDetails) {
  it.ann.send(Server.stays.add(it.galgallo, details))
  position =
    stays_of(it.ann, it.galgallo).find_where(listed => listed.details == details) else never
  remove_stay(it.ann, it.galgallo, position)
}

// The lines of the only notice, which is folded away.
fn folded_lines(it: Library) -> List<Text> {
  tab = it.librarian.open_tab("/plan")
  tab.click("Less urgent: new plans from 1 group")
  tab.texts(css(".changes li, .taken-back, .lost"))
}

test "a notice names each place once, in order of name" with scenarios, test_tabs {
  play(() => {
    it = two_stop_library()
    enter_and_remove(it, staying(it.korr, 20, 20))
    enter_and_remove(it, staying(it.kargi, 13, 13))
    enter_and_remove(it, staying(it.kargi, 25, 25))
    expect folded_lines(it) == ["Dates were entered and then taken back at Kargi and Korr."]
  })
}

test "a stay that's lengthened and put back is named, whoever did it" with scenarios, test_tabs {
  play(() => {
    it = two_stop_library()
    client = if each(true, false) { it.ann } else { it.librarian }
    change_stay(client, it.galgallo, staying(it.korr, 1, 61))
    change_stay(client, it.galgallo, staying(it.korr, 1, 9))
    expect folded_lines(it) == ["Dates were entered and then taken back at Korr."]
  })
}

test "no place is named for days that the notice began with, or for days that are only added"
    with scenarios, test_tabs {
  play(() => {
    it = two_stop_library()
    for last in [5, 9] { change_stay(it.ann, it.galgallo, staying(it.korr, 1, last)) }
    expect notices_for(it.librarian).is_empty()
    for last in [12, 14] { change_stay(it.ann, it.galgallo, staying(it.korr, 1, last)) }
    expect folded_lines(it) == ["Korr, 1 Mar – 14 Mar, instead of 1 Mar – 9 Mar"]
  })
}

test "a stay that's moved to another place and back names only that place"
    with scenarios, test_tabs {
  play(() => {
    it = two_stop_library()
    change_stay(it.ann, it.galgallo, staying(it.kargi, 1, 9))
    change_stay(it.ann, it.galgallo, staying(it.korr, 1, 9))
    expect folded_lines(it) == ["Dates were entered and then taken back at Kargi."]
  })
}

test "no place is named for days that the notice began with in two stays" with scenarios {
  play(() => {
    it = two_stop_library()
    it.ann.send(Server.stays.add(it.galgallo, staying(it.korr, 10, 14)))
    clear_notices(it)
    remove_stay(it.ann, it.galgallo, position: 1)
    for last in [14, 4] { change_stay(it.ann, it.galgallo, staying(it.korr, 1, last)) }
    expect notices_for(it.librarian)[0].taken_back.is_empty()
  })
}

test "a notice isn't cleared if it has come to name another place" with scenarios, test_tabs {
  play(() => {
    it = two_stop_library()
    enter_and_remove(it, staying(it.kargi, 13, 15))
    clearing = Server.notices.settle(Seen.of(notices_for(it.librarian)[0]), none)
    enter_and_remove(it, staying(it.korr, 20, 20))
    expect it.librarian.send(clearing) fails e and e.code == "changed_elsewhere"
    expect folded_lines(it) == ["Dates were entered and then taken back at Kargi and Korr."]
  })
}

test "dates that are taken back as their notice is cleared still leave one" with scenarios {
  play(() => {
    it = two_stop_library()
    it.ann.send(Server.stays.add(it.galgallo, staying(it.kargi, 13, 15)))
    (seen, stay) = (Seen.of(notices_for(it.librarian)[0]), stays_of(it.ann, it.galgallo)[1].stay)
    clearer = each(0, 1)
    statuses = tasks.map_index(2, i => {
      if i == clearer {
        it.librarian.post_call(Server.notices.settle(seen, none)).status()
      } else {
        it.ann.post_call(Server.stays.remove(it.galgallo, Seen.of(stay))).status()
      }
    })

    [notice] = notices_for(it.librarian) else never
    if statuses[clearer] == 200 {
      expect notice.changes == [StayChange { id: stay.id, was: stay, now: none }]
    } else {
      expect notice.taken_back == [it.kargi]
    }
  })
}

test "a notice that names the same places is still cleared, with a stop or without" with scenarios {
  play(() => {
    it = two_stop_library()
    enter_and_remove(it, staying(it.kargi, 13, 15))
    it.ann.send(Server.stays.add(it.galgallo, staying(it.korr, 16, 22)))
    [listed] = it.librarian.send(Server.notices.list()) else never
    enter_and_remove(it, staying(it.kargi, 25, 25))
    suggestion = each(none, some(listed.offers[0].suggestion))
    it.librarian.send(Server.notices.settle(Seen.of(listed.notice), suggestion))
    expect notices_for(it.librarian).is_empty()

    // The next notice begins afresh.
    remove_stay(it.ann, it.galgallo, position: 1)
    expect notices_for(it.librarian)[0].taken_back.is_empty()
  })
}

test "a place that has been removed since its dates were taken back comes last"
    with scenarios, test_tabs {
  play(() => {
    it = two_stop_library()
    for place_id in [add_place(it.librarian, "Balesa"), it.maikona, it.kargi] {
      enter_and_remove(it, staying(place_id, 20, 20))
    }

    remove_place(it.librarian, "Balesa")
    expect folded_lines(it)
      == ["Dates were entered and then taken back at Kargi, Maikona and a removed place."]
  })
}

test "a notice is still shown once the library's last place is removed" with scenarios, test_tabs {
  play(() => {
    librarian = signed_in("admin")
    (korr, dida) = (add_place(librarian, "Korr"), add_group(librarian, "Dida"))
    librarian.send(Server.stays.add(dida, staying(korr, 1, 9)))
    remove_stay(librarian, dida)
    remove_place(librarian, "Korr")
    expect librarian.open_tab("/plan").texts(css(".urgent .taken-back"))
      == ["Dates were entered and then taken back at a removed place."]
  })
}

// ## Visits that a delay takes

fn unfolded_lines(librarian: TestClient) -> List<Text> {
  librarian.open_tab("/plan").texts(css(".urgent :is(h2, .changes li, .taken-back, .lost)"))
}

test "a delay leaves a notice only for a group that loses a visit" with scenarios, test_tabs {
  play(() => {
    it = march_library()
    make_delay(it, running_late(it, it.korr, 3, 1))
    expect notices_for(it.librarian).is_empty()
    make_delay(it, running_late(it, it.korr, 4, 2))
    expect notices_for(it.librarian).size == 1
    expect unfolded_lines(it.librarian) == [
      "Dida loses a visit to our delay",
      "Our delay called off their visit at Kargi on Sun 7 Mar.",
    ]
  })
}

test "a visit that a delay took is listed after its day, until a stop meets the group on it"
    with scenarios, test_tabs {
  play(() => {
    it = march_library()
    make_delay(it, running_late(it, it.kargi, -1, 2))
    wait(24h * each(0, 20))
    librarian = signed_in("admin")
    expect unfolded_lines(librarian) == [
      "Boru loses a visit to our delay",
      "Our delay called off their visit at Kargi on Sat 27 Feb.",
    ]
    add_stops(librarian, [stopping(it.kargi, -1)])
    expect notices_for(librarian).is_empty()
  })
}

test "a delay adds to a notice, which isn't cleared unseen, and outlasts the group's next change"
    with scenarios, test_tabs {
  play(() => {
    it = march_library()
    for last in [8, 6] { change_stay(it.bo, it.dida, staying(it.kargi, 1, last)) }
    change_stay(it.bo, it.dida, staying(it.kargi, 18, 25), position: 1)
    [before] = it.librarian.send(Server.notices.list()) else never
    make_delay(it, running_late(it, it.korr, 3, 1))
    [after] = it.librarian.send(Server.notices.list()) else never
    expect (after.changed_by, after.changed_at) == (before.changed_by, before.changed_at)
    expect unfolded_lines(it.librarian) == [
      "Dida has new plans, and loses a visit to our delay",
      "Kargi, 1 Mar – 6 Mar, instead of 1 Mar – 7 Mar",
      "Kargi, 18 Mar – 25 Mar, instead of 15 Mar – 25 Mar",
      "Dates were entered and then taken back at Kargi.",
      "The stop at Kargi on Wed 17 Mar no longer meets them.",
      "Our delay called off their visit at Kargi on Sat 6 Mar.",
    ]

    expect it.librarian.send(Server.notices.settle(Seen.of(before.notice), none)) fails e
      and e.code == "changed_elsewhere"
    change_stay(it.bo, it.dida, staying(it.kargi, 1, 7))
    expect notices_for(it.librarian)[0].called_off == after.notice.called_off
    clear_notices(it)
    expect notices_for(it.librarian).is_empty()
  })
}

test "a notice gathers the losses of several delays, in order, and comes before one with none"
    with scenarios, test_tabs {
  play(() => {
    it = march_library()
    guyo = add_group(it.librarian, "Guyo", waiting_since: march(-99))
    it.librarian.send(Server.stays.add(guyo, staying(it.korr, 50, 50)))
    make_delay(it, running_late(it, it.kargi, 17, 9))
    make_delay(it, running_late(it, it.kargi, 6, 2))
    expect unfolded_lines(it.librarian)[..4] == [
      "Dida loses 2 visits to our delay",
      "Our delay called off their visit at Kargi on Sat 6 Mar.",
      "Our delay called off their visit at Kargi on Wed 17 Mar.",
      "Guyo has new plans",
    ]
  })
}

test "a notice's suggestion makes up for the visit that a delay took, though another wait is longer"
    with scenarios {
  play(() => {
    it = small_library()
    it.ann.send(Server.stays.add(it.galgallo, staying(it.korr, 1, 50)))
    add_stops(it.librarian, [stopping(it.korr, 30), stopping(it.kargi, 47), stopping(it.korr, 50)])
    make_delay(it, running_late(it, it.korr, 50, 2))
    [listed] = it.librarian.send(Server.notices.list()) else never
    expect listed.offers[0].suggestion.stop.day == march(41)
  })
}
