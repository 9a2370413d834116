import calls { Edit }
import tasks
import test_tabs { BrowserTab, css }
import server/scenarios { anonymous, kill, start, wait }
import ../share/days { march }
import ./groups { GroupDetails }
import ./helpers {
  add_group, add_stops, change_stay, change_stop, confirm_shown, fix_maikona, group_details,
  make_delay, notices_for, plan_for, preview_of, running_late, staying, stop_days, stop_id,
  stopping,
}
import ./main { play }
import ./people { invited }
import ./seasons { Library, march_library }
import ./stays
import ./stops { StopDetails }
import ./notices

// The walk from Kargi to Maikona.
fn flood(it: Library, new_days: WalkDays?) -> Delay {
  walk = Walk { from: it.maikona, to: it.kargi, days: 3 }
  Delay { cause: :walk(WalkChange { walk, new_days }), moves_fixed: false }
}

test "a preview has the stops that move, and each group's visits and longest wait" with scenarios {
  play(() => {
    it = march_library()
    before = plan_for(it.librarian)
    Preview { outcome, groups } = preview_of(it, running_late(it, it.korr, 3, 3))
    expect outcome.moves == [
      Move { day: march(3), place_id: it.korr, new_day: march(6) },
      Move { day: march(6), place_id: it.kargi, new_day: march(9) },
      Move { day: march(12), place_id: it.maikona, new_day: march(13) },
    ]

    expect groups.map(group => "{group.name} {group.wait_before.days()} {group.wait_after.days()}")
      == ["Dida 14 25", "Boru 18 14", "Galgallo 14 14"]
    expect outcome.visits == [
      VisitChanges { group_id: it.galgallo, lost: [], gained: [], shifted: [march(3)] },
      VisitChanges { group_id: it.dida, lost: [march(6)], gained: [], shifted: [] },
      VisitChanges { group_id: groups[1].id, lost: [], gained: [march(12)], shifted: [] },
    ]

    expect plan_for(it.librarian) == before
  })
}

test "a refusal names the stop or the walk that's in the way" with scenarios {
  play(() => {
    it = march_library()
    expect preview_of(it, flood(it, none)) fails e
      and e.message
        == "No recorded walk leads from Kargi to Maikona, for the stops on Sat 6 Mar and Fri 12 Mar."
    fix_maikona(it)
    expect preview_of(it, running_late(it, it.korr, 3, 4)) fails e
      and e.message == "The fixed stop at Maikona on Fri 12 Mar can't be reached in time."
    add_stops(it.librarian, [stopping(it.korr, 180)])
    expect preview_of(it, running_late(it, it.korr, 180, 1)).outcome.moves.size == 1
    expect preview_of(it, running_late(it, it.korr, 180, 2)) fails e
      and e.message == "The stop at Korr on Fri 27 Aug would be over 180 days ahead."
  })
}

test "a late stop is one that's in the plan, from seven days ago onward" with scenarios {
  play(() => {
    it = march_library()
    add_stops(it.librarian, [stopping(it.kargi, -7), stopping(it.kargi, -6)])
    expect preview_of(it, running_late(it, it.kargi, -6, 1)).outcome.moves.size == 1
    expect preview_of(it, running_late(it, it.kargi, -7, 1)) fails e
      and e.message == "A stop from more than 7 days ago can't be called late."
    for day in [4, 6] {
      expect preview_of(it, running_late(it, it.korr, day, 1)) fails e and e.kind is :not_found
    }
  })
}

test "only a librarian can preview or make a delay" with scenarios {
  play(() => {
    it = march_library()
    asking = Server.delays.preview(running_late(it, it.korr, 3, 1))
    expect it.ann.send(asking) fails e and e.kind is :forbidden
    expect anonymous().send(asking) fails e and e.kind is :signed_out
    making = Server.delays.confirm(Seen.of(it.librarian.send(asking).outcome))
    expect it.ann.send(making) fails e and e.kind is :forbidden
    expect anonymous().send(making) fails e and e.kind is :signed_out
    expect stop_days(it.librarian) == [-1, 3, 6, 12, 17]
    invited("lea", :librarian).0.send(making)
    expect stop_days(it.librarian) == [-1, 4, 7, 12, 17]
  })
}

// ## Confirming

test "a delay's stops keep their order, places and notes, and stay fixed" with scenarios {
  play(() => {
    it = march_library()
    fix_maikona(it)
    change_stop(it, stopping(it.kargi, 6), StopDetails { ..stopping(it.kargi, 6), note: "Atlases" })
    before = plan_for(it.librarian).stops
    make_delay(it, Delay { ..running_late(it, it.korr, 3, 4), moves_fixed: true })
    kill()
    start([])
    expect stop_days(it.librarian) == [-1, 7, 10, 14, 18]
    expect plan_for(it.librarian).stops.map(stop => (stop.place_id, stop.is_fixed, stop.note))
      == before.map(stop => (stop.place_id, stop.is_fixed, stop.note))
  })
}

test "a stop is dropped to reach a fixed one, and another may take its day" with scenarios {
  play(() => {
    it = march_library()
    fix_maikona(it)
    make_delay(it, running_late(it, it.korr, 3, 3))
    expect stop_days(it.librarian) == [-1, 6, 12, 17]
    expect plan_for(it.librarian).stops[1].place_id == it.korr
  })
}

test "stops that were saved before they had ids can still be told apart after a delay" {
  var db = State {}
  for day in [6, 7] { db.stops.put(march(day), SavedStop { place_id: "kargi" }) }
  ids = db.route().map(stop => stop.id)
  late = LateStop { day: march(6), id: ids[0], place_id: "kargi", days: 1 }
  wanted = Delay { cause: :late(late), moves_fixed: false }
  moves = moves_in(slots_for(db, wanted, march(1)))
  move_stops(edit db, Outcome { delay: wanted, moves, visits: [] })
  expect ids[0] != ids[1]
  expect db.route().map(stop => (stop.day, stop.id)) == [(march(7), ids[0]), (march(8), ids[1])]
}

fn add_fixed_korr(it: Library, day: Int) {
  add_stops(it.librarian, [StopDetails { ..stopping(it.korr, day), is_fixed: true }])
}

test "a stop that fits once an earlier one is dropped keeps its visit" with scenarios, test_tabs {
  play(() => {
    it = march_library()
    add_fixed_korr(it, 20)
    tab = open_delay(it, "Kargi, Sat 6 Mar", "5")
    expect moves_shown(tab)
      == ["Kargi moves from Sat 6 Mar to Thu 11 Mar.", "Maikona on Fri 12 Mar is dropped."]
    tab.click("Confirm the delay")
    expect stop_days(it.librarian) == [-1, 3, 11, 17, 20]
    expect it.bo.open_tab("/").texts(css(".next-visit :is(h2, .put-off, .called-off)")) == [
      "Wednesday 17 March, at Kargi",
      "The visit at Kargi on 6 Mar is called off. The library will be there on 11 Mar.",
    ]
  })
}

test "a walk's delay keeps a stop that fits once an earlier one is dropped" with scenarios {
  play(() => {
    it = march_library()
    add_fixed_korr(it, 20)
    shown = preview_of(it, flood(it, 6))
    expect shown.outcome.moves == [Move { day: march(12), place_id: it.maikona, new_day: none }]
    expect shown.groups.is_empty()
    confirm_shown(it, shown)
    expect walk_days(it) == [2, 6] and stop_days(it.librarian) == [-1, 3, 6, 17, 20]
  })
}

test "a stop after a dropped one is put off for as long as it leaves time for the fixed one"
    with scenarios, test_tabs {
  play(() => {
    it = march_library()
    add_fixed_korr(it, 21)
    tab = open_delay(it, "Kargi, Sat 6 Mar", "13")
    expect tab.is_visible("The fixed stop at Korr on Sun 21 Mar can't be reached in time.")
    tab.type("Days late", "12")
    expect moves_shown(tab) == [
      "Kargi moves from Sat 6 Mar to Thu 18 Mar.",
      "Maikona on Fri 12 Mar is dropped.",
      "Kargi on Wed 17 Mar is dropped.",
    ]

    tab.type("Days late", "11")
    expect moves_shown(tab) == [
      "Kargi moves from Sat 6 Mar to Wed 17 Mar.",
      "Maikona on Fri 12 Mar is dropped.",
      "Kargi moves from Wed 17 Mar to Thu 18 Mar.",
    ]

    tab.click("Confirm the delay")
    expect stop_days(it.librarian) == [-1, 3, 17, 18, 21]
  })
}

fn walk_days(it: Library) -> List<Int> {
  plan_for(it.librarian).walks.map(walk => Int(walk.days)).sorted()
}

test "a walk is saved with its delay, unless someone has changed it since" with scenarios {
  play(() => {
    it = march_library()
    shown = preview_of(it, flood(it, 6))
    if each(true, false) {
      confirm_shown(it, shown)
      expect walk_days(it) == [2, 6] and stop_days(it.librarian) == [-1, 3, 6, 13, 20]
    } else {
      _ = it.librarian.send(Server.walks.update(it.kargi, it.maikona, Edit.of(3, 4)))
      expect confirm_shown(it, shown) fails e
        and e.message == "Someone has changed or removed that walk."
      expect walk_days(it) == [2, 4] and stop_days(it.librarian) == [-1, 3, 6, 12, 17]
    }
  })
}

test "a delay is refused once its stops or its visits differ from those shown" with scenarios {
  play(() => {
    it = march_library()
    shown = preview_of(it, running_late(it, it.korr, 3, 1))
    match each(0..3) {
      0 => change_stay(it.bo, it.dida, staying(it.kargi, 1, 6))
      1 => add_stops(it.librarian, [stopping(it.kargi, 7)])
      else =>
        it.librarian.send(Server.stays.add(add_group(it.librarian, "Guyo"), staying(it.korr, 4, 4)))
    }

    before = (plan_for(it.librarian), it.librarian.send(Server.notices.list()))
    expect confirm_shown(it, shown) fails e and e.code == "changed_elsewhere"
    expect (plan_for(it.librarian), it.librarian.send(Server.notices.list())) == before
  })
}

test "a delay isn't refused for a change to a name, a note or a wait" with scenarios {
  play(() => {
    it = march_library()
    shown = preview_of(it, running_late(it, it.korr, 3, 1))
    was = group_details(it.librarian, it.dida)
    _ = it.librarian.send(Server.groups.update(it.dida, Edit.of(was, GroupDetails {
      ..was,
      name: "Wario",
    })))

    change_stop(it, stopping(it.kargi, 6), StopDetails { ..stopping(it.kargi, 6), note: "Atlases" })
    add_stops(it.librarian, [stopping(it.korr, 60)])
    id = stop_id(it.librarian, march(6))
    confirm_shown(it, shown)
    expect plan_for(it.librarian).stops[2]
      == Stop { day: march(7), id, place_id: it.kargi, note: "Atlases" }
  })
}

test "of two delays that librarians confirm at once, just one is saved" with scenarios {
  play(() => {
    it = march_library()
    librarians = [it.librarian, invited("lea", :librarian).0]
    shown = [running_late(it, it.korr, 3, 1), running_late(it, it.kargi, 6, 2)].map(
      wanted => preview_of(it, wanted)
    )
    are_saved = tasks.map_index(2, i => {
      librarians[i].post_call(Server.delays.confirm(Seen.of(shown[i].outcome))).status() == 200
    })

    expect are_saved[0] != are_saved[1]
    expect stop_days(it.librarian)
      == if are_saved[0] { [-1, 4, 7, 12, 17] } else { [-1, 3, 8, 12, 17] }
  })
}

// ## Through the page

fn open_delay(it: Library, stop: Str, days: Str) -> BrowserTab {
  tab = it.librarian.open_tab("/plan")
  tab.click("Earlier stops")
  tab.click("Running late for {stop}")
  tab.type("Days late", days)
  tab
}

fn moves_shown(tab: BrowserTab) -> List<Text> { tab.texts(css(".moves li")) }
fn visits_shown(tab: BrowserTab) -> List<Text> { tab.texts(css(".touched li > *")) }

test "a librarian is shown what a delay would do, and confirms it" with scenarios, test_tabs {
  play(() => {
    tab = open_delay(march_library(), "Korr, Wed 3 Mar", "3")
    expect moves_shown(tab) == [
      "Korr moves from Wed 3 Mar to Sat 6 Mar.",
      "Kargi moves from Sat 6 Mar to Tue 9 Mar.",
      "Maikona moves from Fri 12 Mar to Sat 13 Mar.",
    ]

    expect visits_shown(tab) == [
      "Dida",
      "Loses the visit at Kargi on 6 Mar.",
      "Longest wait: 14 days before, 25 days after.",
      "Boru",
      "Gains a visit at Maikona on 13 Mar.",
      "Longest wait: 18+ days before, 14 days after.",
      "Galgallo",
      "The visit at Korr shifts from 3 Mar to 6 Mar.",
      "Longest wait: 14+ days before, 14 days after.",
    ]

    tab.click("Confirm the delay")
    expect tab.count(css("dialog")) == 0
    expect tab.texts(css(".coming .date-tile b")) == ["6 Mar", "9 Mar", "13 Mar", "17 Mar"]
    expect tab.texts(css(".notice h2")) == ["Dida loses a visit to our delay"]
  })
}

test "a lost visit isn't called off if the same delay moves another stop to its day"
    with scenarios, test_tabs {
  play(() => {
    it = march_library()
    add_stops(it.librarian, [stopping(it.kargi, 7)])
    tab = open_delay(it, "Kargi, Sat 6 Mar", "1")
    expect visits_shown(tab)[..3] == [
      "Dida",
      "The visit at Kargi shifts from 6 Mar to 7 Mar.",
      "Loses the visit at Kargi on 7 Mar.",
    ]

    tab.click("Confirm the delay")
    expect notices_for(it.librarian).is_empty()
    expect it.bo.open_tab("/").texts(css(".next-visit :is(h2, .put-off, .called-off)"))
      == ["Sunday 7 March, at Kargi", "Put off from 6 Mar"]
  })
}

test "the plan doesn't show the lost days as free, but takes a stop there by hand"
    with scenarios, test_tabs {
  play(() => {
    it = march_library()
    tab = open_delay(it, "Korr, Wed 3 Mar", "3")
    room = css(`.has-room[data-tip="Kargi, Tue 2 Mar: Dida"]`)
    tab.click("Confirm the delay")
    expect tab.texts(css(".leg"))[0] == "2 days' walk, running late" and tab.count(room) == 0
    add_stops(it.librarian, [stopping(it.kargi, 3)])
    tab.reload()
    expect tab.count(room) == 1
  })
}

test "the page shows a dropped stop, or the fixed one that's in the way until it may move"
    with scenarios, test_tabs {
  play(() => {
    it = march_library()
    fix_maikona(it)
    tab = open_delay(it, "Korr, Wed 3 Mar", "3")
    expect moves_shown(tab)
      == ["Korr moves from Wed 3 Mar to Sat 6 Mar.", "Kargi on Sat 6 Mar is dropped."]
    expect visits_shown(tab)[..2] == ["Dida", "Loses the visit at Kargi on 6 Mar."]
    tab.type("Days late", "4")
    expect tab.is_visible("The fixed stop at Maikona on Fri 12 Mar can't be reached in time.")
    expect tab.is_disabled("Confirm the delay") and stop_days(it.librarian) == [-1, 3, 6, 12, 17]
    tab.click("Move fixed stops too")
    tab.click("Confirm the delay")
    expect stop_days(it.librarian) == [-1, 7, 10, 14, 18] and tab.is_visible("Fixed")
  })
}

test "a stop from the last seven days can be called late" with scenarios, test_tabs {
  play(() => {
    it = march_library()
    add_stops(it.librarian, [stopping(it.kargi, -7), stopping(it.kargi, -6)])
    tab = open_delay(it, "Kargi, Sat 27 Feb", "2")
    expect visits_shown(tab)[..6] == [
      "Boru",
      "Loses the visit at Kargi on 27 Feb.",
      "Longest wait: 18+ days before, 25+ days after.",
      "Dida",
      "Gains a visit at Kargi on 1 Mar.",
      "The visit at Kargi shifts from 6 Mar to 7 Mar.",
    ]

    tab.click("Confirm the delay")
    expect stop_days(it.librarian) == [-7, -6, 1, 4, 7, 12, 17]
    expect tab.is_visible("Running late for Kargi, Mon 22 Feb")
    expect not tab.is_visible("Running late for Kargi, Sun 21 Feb")
  })
}

test "a preview that has changed isn't confirmed unseen, whether or not the page has heard"
    with scenarios, test_tabs {
  play(() => {
    it = march_library()
    tab = open_delay(it, "Korr, Wed 3 Mar", "1")
    expect visits_shown(tab)[..2] == ["Dida", "The visit at Kargi shifts from 6 Mar to 7 Mar."]
    if each(true, false) { tab.set_network(:offline) }
    change_stay(it.bo, it.dida, staying(it.kargi, 1, 6))
    wait(2s)
    tab.click("Confirm the delay")
    tab.set_network(:ok)
    wait(20s)
    expect stop_days(it.librarian) == [-1, 3, 6, 12, 17]
    expect tab.has_text(css("dialog .form-error"), "changed")
    expect visits_shown(tab)[..2] == ["Dida", "Loses the visit at Kargi on 6 Mar."]

    tab.click("Confirm the delay")
    expect tab.texts(css(".notice :is(h2, .changes li, .lost)")) == [
      "Dida has new plans, and loses a visit to our delay",
      "Kargi, 1 Mar – 6 Mar, instead of 1 Mar – 7 Mar",
      "Our delay called off their visit at Kargi on Sat 6 Mar.",
    ]
  })
}

test "a delay whose reply is lost is made once" with scenarios, test_tabs {
  play(() => {
    it = march_library()
    tab = open_delay(it, "Korr, Wed 3 Mar", "1")
    tab.set_network(:lost_reply(1))
    tab.click("Confirm the delay")
    wait(1m)
    expect stop_days(it.librarian) == [-1, 4, 7, 12, 17] and tab.count(css("dialog")) == 0
  })
}

test "a stop can be 1 to 30 days late, and not 0 or 31" with scenarios, test_tabs {
  play(() => {
    it = march_library()
    tab = open_delay(it, "Korr, Wed 3 Mar", "")
    for days in [0, 1, 31, 30] {
      tab.type("Days late", "{days}")
      expect tab.is_enabled("Confirm the delay") == (days is 1 | 30)
      expect (DaysLate.of(days) is not none) == (days is 1 | 30)
    }
  })
}

test "lengthening a walk offers a delay, and saves both or neither" with scenarios, test_tabs {
  play(() => {
    it = march_library()
    tab = it.librarian.open_tab("/places")
    for answer in ["Cancel", "Confirm the delay"] {
      expect walk_days(it) == [2, 3] and stop_days(it.librarian) == [-1, 3, 6, 12, 17]
      tab.click("Edit the walk Kargi ↔ Maikona")
      expect tab.value("Days") == "3"
      tab.type("Days", "6")
      tab.click("Save")
      expect tab.texts(css("dialog h2")) == ["Make Kargi ↔ Maikona 6 days, with a delay?"]
      expect not tab.is_visible("Dismiss")
      expect moves_shown(tab) == [
        "Maikona moves from Fri 12 Mar to Sat 13 Mar.",
        "Kargi moves from Wed 17 Mar to Sat 20 Mar.",
      ]
      expect visits_shown(tab) == [
        "Boru",
        "Gains a visit at Maikona on 13 Mar.",
        "Longest wait: 18+ days before, 14 days after.",
        "Dida",
        "The visit at Kargi shifts from 17 Mar to 20 Mar.",
        "Longest wait: 14 days before, 14 days after.",
      ]

      tab.click(answer)
      expect tab.count(css("dialog")) == 0
    }

    expect walk_days(it) == [2, 6] and stop_days(it.librarian) == [-1, 3, 6, 13, 20]
  })
}

test "a walk's delay drops a stop for a fixed one, unless that may move, and makes none late"
    with scenarios, test_tabs {
  play(() => {
    it = march_library()
    fix_maikona(it)
    tab = it.librarian.open_tab("/places")
    tab.click("Edit the walk Kargi ↔ Maikona")
    tab.type("Days", "6")
    tab.click("Save")
    expect moves_shown(tab)
      == ["Kargi on Sat 6 Mar is dropped.", "Kargi moves from Wed 17 Mar to Fri 19 Mar."]
    tab.click("Move fixed stops too")
    expect moves_shown(tab) == [
      "Maikona moves from Fri 12 Mar to Sat 13 Mar.",
      "Kargi moves from Wed 17 Mar to Sat 20 Mar.",
    ]

    tab.click("Confirm the delay")
    expect plan_for(it.librarian).stops.filter(stop => stop.is_fixed).map(stop => stop.day)
      == [march(13)]
    expect it.librarian.open_tab("/plan").texts(css(".leg"))
      == ["2 days' walk, 1 to spare", "2 days' walk", "6 days' walk", "6 days' walk"]
  })
}

test "removing a walk offers a delay only if there's another way" with scenarios, test_tabs {
  play(() => {
    it = march_library()
    tab = it.librarian.open_tab("/places")
    tab.click("Remove the walk Kargi ↔ Maikona")
    tab.click("Remove")
    expect tab.has_text(css("body"), "No recorded walk leads from Kargi to Maikona")
    expect tab.count(css("dialog")) == 0 and walk_days(it) == [2, 3]
    tab.click("Dismiss")

    it.librarian.send(Server.walks.add(it.korr, it.maikona, 4))
    tab.click("Remove the walk Kargi ↔ Maikona")
    tab.click("Remove")
    expect tab.texts(css("dialog h2")) == ["Remove Kargi ↔ Maikona, with a delay?"]
    expect not tab.is_visible("Dismiss")
    tab.click("Confirm the delay")
    expect walk_days(it) == [2, 4] and stop_days(it.librarian) == [-1, 3, 6, 13, 20]
  })
}
