import tasks
import test_tabs { BrowserTab, css }
import server/private_rows { Private }
import server/scenarios { kill, start, wait }
import ../share/atlas { Walk }
import ../share/days { march }
import ./helpers {
  add_place, add_stops, change_stop, make_delay, plan_for, remove_place, remove_stay, remove_stop,
  running_late, stop_days, stop_id, stopping,
}
import ./main { play }
import ./people { invited }
import ./plan
import ./seasons { Library, march_library, small_library }
import ./walks

test "a stop has to allow for the walk from the one before, and to the one after" with scenarios {
  play(() => {
    it = small_library()
    add_stops(it.librarian, [stopping(it.korr, 2), stopping(it.maikona, 9)])
    expect add_stops(it.librarian, [stopping(it.kargi, 4)]) fails e
      and e.message
        == "The walk from Korr to Kargi takes 2 days, but the stops on Tue 2 Mar and Thu 4 Mar leave 1 day."
    expect add_stops(it.librarian, [stopping(it.kargi, 6)]) fails e
      and e.message.starts_with("The walk from Kargi to Maikona takes 3 days")
    expect add_stops(it.librarian, [stopping(it.kargi, 9)]) fails e
      and e.message == "The library is already at Maikona on Tue 9 Mar."
    expect add_stops(it.librarian, [stopping(add_place(it.librarian, "Balesa"), 40)]) fails e
      and e.message.starts_with("No recorded walk leads from Maikona to Balesa")
    add_stops(it.librarian, [stopping(it.kargi, 5)])
    expect stop_days(it.librarian) == [2, 5, 9]
  })
}

test "a stop that can't be moved stays where it was" with scenarios {
  play(() => {
    it = small_library()
    add_stops(it.librarian, [stopping(it.korr, 2), stopping(it.kargi, 5)])
    id = stop_id(it.librarian, march(5))
    too_soon = Edit.of(stopping(it.kargi, 5), stopping(it.kargi, 4))
    expect it.librarian.send(Server.stops.update(march(5), id, too_soon)) fails e
      and e.kind is :invalid
    expect stop_days(it.librarian) == [2, 5]
    later = Edit.of(stopping(it.kargi, 5), stopping(it.kargi, 8))
    _ = it.librarian.send(Server.stops.update(march(5), id, later))
    expect stop_days(it.librarian) == [2, 8]
    expect it.librarian.send(Server.stops.update(march(5), id, later)) fails e
      and e.message == "Someone has moved or removed that stop."
  })
}

test "a walk that the plan needs can't be lengthened or removed until it has been walked"
    with scenarios {
  play(() => {
    it = small_library()
    add_stops(it.librarian, [stopping(it.korr, 1), stopping(it.kargi, 4)])
    longer = Server.walks.update(it.korr, it.kargi, Edit.of(2, 3))
    removal = Server.walks.remove(Seen.of(Walk { from: it.korr, to: it.kargi, days: 2 }))
    expect it.librarian.send(longer) fails e and e.message.contains("takes 3 days")
    expect it.librarian.send(removal) fails e and e.message.contains("No recorded walk")
    wait(96h)
    expect it.librarian.send(longer) == 3
  })
}

test "a stop that was made can be recorded afterward, if it allows for the walk" with scenarios {
  play(() => {
    it = small_library()
    add_stops(it.librarian, [stopping(it.korr, -10)])
    expect add_stops(it.librarian, [stopping(it.kargi, -8)]) fails e and e.kind is :invalid
    expect add_stops(it.librarian, [stopping(it.kargi, -200)]) fails e
      and e.message.starts_with("Choose a day from")
    add_stops(it.librarian, [stopping(it.kargi, -7)])
  })
}

test "a stop is accepted even if the camels would have had to set out already" with scenarios {
  play(() => {
    it = small_library()
    add_stops(it.librarian, [stopping(it.korr, -4), stopping(it.maikona, 2)])
    expect it.librarian.send(Server.plan.whole()).stops.size == 2
  })
}

test "of three stops that are sent at once and rule each other out, one is saved" with scenarios {
  play(() => {
    it = small_library()
    rivals = [stopping(it.korr, 5), stopping(it.kargi, 6), stopping(it.maikona, 7)]
    replies = tasks.map_index(3, i => it.librarian.post_call(Server.stops.add(rivals[i])))
    expect replies.count(reply => reply.status() == 200) == 1
    kill()
    start([])
    expect stop_days(it.librarian).size == 1
  })
}

test "a contact can't plan a stop" with scenarios {
  play(() => {
    it = small_library()
    expect add_stops(it.ann, [stopping(it.korr, 5)]) fails e and e.kind is :forbidden
  })
}

test "a place isn't removed while the library stops there" with scenarios {
  play(() => {
    it = small_library()
    add_stops(it.librarian, [stopping(add_place(it.librarian, "Balesa"), 5)])
    expect remove_place(it.librarian, "Balesa") fails e
      and e.message == "The library has a stop at Balesa, so that place has to stay."
  })
}

test "a stop from before ids keeps the one that it went by, and its marks if the change allows" {
  (change, keeps_marks) = each(
    (Change.edited_in_place, true),
    (Change.moved_by_hand, false),
    (Change.moved_by_suggestion, false),
    (Change.put_off_by_delay, true),
  )

  var db = State {}
  var row = SavedStop { place_id: "korr", is_fixed: true, note: "Atlases", is_late: true }
  row.put_off_from["dida"] = Private("dida", march(3))
  db.stops.put(march(4), row)
  kept = kept_of(db, march(4), change)
  expect kept.on(march(9)) == Stop { ..db.route()[0], day: march(9), is_late: keeps_marks }
  expect kept.put_off_from.has("dida") == keeps_marks
}

test "a stop forgets a group that's removed, and no other" {
  var db = State {}, row = SavedStop { place_id: "korr" }
  for id in ["boru", "dida"] { row.put_off_from[id] = Private(id, march(3)) }
  db.stops.put(march(4), row)
  forget_group(edit db, "boru", march(1))
  expect db.stops.get(march(4))?.put_off_from.keys() == ["dida"]
}

// ## While a dialog is open

// A second stop is added at Kargi on 7 March, and a librarian opens it and types 28 March.
fn open_second_kargi(it: Library) -> BrowserTab {
  add_stops(it.librarian, [stopping(it.kargi, 7)])
  tab = invited("lea", :librarian).0.open_tab("/plan")
  tab.click("Change Kargi, Sun 7 Mar")
  tab.type("Day", "2027-03-28")
  tab
}

// Presses a button, whether or not the page has heard of what someone else did just before.
fn press_after(tab: BrowserTab, button: Str, has_heard: Bool, change: fn()) {
  if not has_heard { tab.set_network(:offline) }
  change()
  wait(5s)
  if tab.is_enabled(button) { tab.click(button) }
  tab.set_network(:ok)
  wait(20s)
}

test "a form is refused once a delay has put another stop on its day" with scenarios, test_tabs {
  play(() => {
    it = march_library()
    tab = open_second_kargi(it)
    press_after(
      tab,
      "Save",
      each(true, false),
      () => make_delay(it, running_late(it, it.kargi, 6, 1)),
    )
    expect stop_days(it.librarian) == [-1, 3, 7, 8, 12, 17]
    expect tab.is_visible("Someone has moved or removed that stop.")
  })
}

test "a form is saved after a delay that doesn't move its stop" with scenarios, test_tabs {
  play(() => {
    it = march_library()
    tab = open_second_kargi(it)
    press_after(
      tab,
      "Save",
      each(true, false),
      () => make_delay(it, running_late(it, it.maikona, 12, 1)),
    )
    expect stop_days(it.librarian) == [-1, 3, 6, 13, 17, 28]
  })
}

test "what was typed for one stop isn't put back in the form of another" with scenarios, test_tabs {
  play(() => {
    it = march_library()
    tab = open_second_kargi(it)
    make_delay(it, running_late(it, it.korr, 3, 1))
    tab.reload()
    tab.click("Change Kargi, Sun 7 Mar")
    expect tab.value("Day") == "2027-03-07"
  })
}

// A page may take what comes with the reply to a save for that librarian's own change.
test "a removal isn't turned onto another stop by a delay that's heard of with a slow save"
    with scenarios, test_tabs {
  play(() => {
    it = march_library()
    add_stops(it.librarian, [stopping(it.kargi, 7)])
    remove_stay(it.ann, it.galgallo)
    tab = invited("lea", :librarian).0.open_tab("/plan")
    tab.set_network(:offline)
    tab.click("Leave the route as it is for Galgallo")
    tab.click("Remove Kargi, Sun 7 Mar")
    make_delay(it, running_late(it, it.korr, 3, 1))
    tab.set_network(:ok)
    wait(20s)
    tab.click("Remove")
    wait(20s)
    expect stop_days(it.librarian) == [-1, 4, 7, 8, 12, 17]
  })
}

// Each dialog that's opened from a stop's row.
table StopDialog | opener: Str        | button: Str {
  change         | "Change"           | "Save"
  late           | "Running late for" | "Confirm the delay"
  remove         | "Remove"           | "Remove"
}

// What another librarian does meanwhile. All but the last two leave a stop on 7 March that looks
// just like the one that was there.
type Meanwhile = delay_before | delay_of_twin | swap | add_again | delay_after | move_and_back

fn make_happen(it: Library, event: Meanwhile) {
  (sixth, seventh, eighth) = (stopping(it.kargi, 6), stopping(it.kargi, 7), stopping(it.kargi, 8))
  match event {
    :delay_before => make_delay(it, running_late(it, it.korr, 3, 1))
    :delay_of_twin => make_delay(it, running_late(it, it.kargi, 6, 1))
    :swap => {
      change_stop(it, seventh, eighth)
      change_stop(it, sixth, seventh)
    }
    :add_again => {
      remove_stop(it.librarian, 7)
      add_stops(it.librarian, [seventh])
    }
    :delay_after => make_delay(it, running_late(it, it.kargi, 17, 1))
    :move_and_back => {
      change_stop(it, seventh, eighth)
      change_stop(it, eighth, seventh)
    }
  }
}

test "a dialog acts on the stop that it was opened for, and on no other" with scenarios, test_tabs {
  set_time_limit(5m)
  (dialog, event) = (StopDialog.all[each(0..3)], Meanwhile.all[each(0..6)])
  has_heard = each(true, false)
  play(() => {
    it = march_library()
    add_stops(it.librarian, [stopping(it.kargi, 7)])
    tab = invited("lea", :librarian).0.open_tab("/plan")
    tab.click("{dialog.opener} Kargi, Sun 7 Mar")
    if dialog is :change { tab.type("Day", "2027-03-28") }
    var before = List<Stop>()
    press_after(tab, dialog.button, has_heard, () => {
      make_happen(it, event)
      before = plan_for(it.librarian).stops
    })

    // A warning that's gone at the second press isn't enough.
    if tab.count(css("dialog")) > 0 and tab.is_enabled(dialog.button) { tab.click(dialog.button) }
    if event is :delay_after | :move_and_back {
      expect stop_days(it.librarian).filter(day => day < 12)
        == [-1, 3, 6] + if dialog is :late { [8] } else { [] }
    } else {
      expect plan_for(it.librarian).stops == before
    }
  })
}

// ## Against a plain model

type Spot = korr | kargi | maikona
type SmallDay = Int where -3 <= it <= 20

// How many days' walk each place is along the line from Korr.
table Spot.distance(self) -> Int {
  :korr    => 0
  :kargi   => 2
  :maikona => 5
}

fn id_of(it: Library, spot: Spot) -> Text { [it.korr, it.kargi, it.maikona][Int(spot)] }

test "a stop is accepted just when every other stop leaves time to walk to it" (
  wanted: List<(Spot, SmallDay)>,
) with scenarios {
  set_time_limit(5m)
  play(() => {
    it = small_library()
    var accepted = List<(Spot, Int)>()
    for (spot, day) in wanted[..min(wanted.size, 8)] {
      fits = accepted.all(((other, other_day)) => {
        (day - other_day).abs() > (spot.distance() - other.distance()).abs()
      })

      reply = it.librarian.post_call(Server.stops.add(stopping(id_of(it, spot), day)))
      expect reply.status() == if fits { 200 } else { 400 }
      if fits { accepted.push((spot, day)) }
    }

    expect stop_days(it.librarian) == accepted.map(((_, day)) => day).sorted()
  })
}
