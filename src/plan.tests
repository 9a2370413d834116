import test_tabs { css }
import server/scenarios { wait }
import ../share/days { march }
import ./account { signed_in }
import ./helpers {
  add_group, add_stops, plan_for, remove_all_stays, remove_stop, set_waiting_since, staying,
  stopping,
}
import ./main { play }
import ./seasons { Library, busy_library, march_library, small_library }
import ./stays

fn waits_in(plan: Plan) -> List<Text> {
  plan.groups.map(group => "{group.name} {group.waits.map(it => "{it.days()}").join(" ")}")
}

test "the plan has each group's waits, with the longest first, as the days pass" with scenarios {
  play(() => {
    it = busy_library()
    expect waits_in(plan_for(it.librarian)) == ["Galgallo 21 5 18", "Dida 11 4 14"]
    wait(24h * 6)
    add_stops(signed_in("admin"), [stopping(it.kargi, 16)])
    expect waits_in(plan_for(signed_in("admin"))) == ["Dida 4 14", "Galgallo 9 9"]
  })
}

test "a visit still counts once it's too old to be listed" with scenarios {
  play(() => {
    it = small_library()
    it.ann.send(Server.stays.add(it.galgallo, staying(it.korr, -89, -80)))
    add_stops(it.librarian, [stopping(it.korr, -88), stopping(it.kargi, -79)])
    set_waiting_since(it.librarian, it.galgallo, march(-300))
    wait(24h * 12)
    plan = plan_for(signed_in("admin"))
    expect plan.stops.size == 1 and plan.groups[0].itinerary.stays.is_empty()
    expect waits_in(plan) == ["Galgallo 101", "Dida 17"]
  })
}

// ## Through the page

test "the plan shows who each stop meets, and who would wait longest" with scenarios, test_tabs {
  play(() => {
    tab = busy_library().librarian.open_tab("/")
    expect tab.texts(css(".stop strong")) == ["Korr", "Kargi", "Maikona", "Korr"]
    expect tab.texts(css(".stop .date-tile b")) == ["2 Mar", "7 Mar", "11 Mar", "25 Mar"]
    expect tab.texts(css(".met > *")) == ["Galgallo", "Dida", "Galgallo", "Dida", "Meets nobody"]
    expect tab.texts(css(".leg"))
      == ["2 days' walk, 2 to spare", "3 days' walk", "5 days' walk by Kargi, 8 to spare"]
    expect tab.texts(css(".waits a")) == ["Galgallo", "Dida"]
    expect tab.texts(css(".waits strong")) == ["21 days", "14+ days"]
    expect tab.texts(css(".waits small")) == ["From 9 Feb to 2 Mar", "After the visit on 11 Mar"]
    expect tab.texts(css(".stats dd"))
      == ["Korr", "Tue 2 Mar", "21 days", "Galgallo", "0", "of 2 groups", "1", "of 4 to come"]
  })
}

test "the oldest stop that's listed still shows who it met" with scenarios, test_tabs {
  play(() => {
    it = small_library()
    it.ann.send(Server.stays.add(it.galgallo, staying(it.korr, -89, -80)))
    add_stops(it.librarian, [stopping(it.korr, -88)])
    wait(24h * 12)
    tab = signed_in("admin").open_tab("/plan")
    tab.click("Earlier stops")
    expect tab.texts(css(".met > *")) == ["Galgallo"]
  })
}

test "a librarian sees what a stop would do, and is refused one that's too soon"
    with scenarios, test_tabs {
  play(() => {
    tab = busy_library().librarian.open_tab("/plan")
    tab.click("Add a stop")
    tab.type("Watering place", "Kargi")
    tab.type("Day", "2027-03-14")
    too_soon = "The walk from Maikona to Kargi takes 3 days, but the stops on Thu 11 Mar and Sun 14 Mar leave 2 days."
    expect tab.texts(css(".preview li"))
      == ["Meets Galgallo.", too_soon, "On to Korr: 2 days' walk, 8 to spare."]
    tab.click("Save")
    expect tab.count(css(".stop")) == 4
    tab.type("Day", "2027-03-15")
    tab.click("Save")
    expect tab.count(css(".stop")) == 5 and tab.count(css("dialog")) == 0
  })
}

test "moving or removing a stop changes the waits" with scenarios, test_tabs {
  play(() => {
    tab = busy_library().librarian.open_tab("/plan")
    tab.click("Change Korr, Tue 2 Mar")
    tab.type("Day", "2027-03-15")
    expect tab.is_visible("Galgallo would lose a visit.")
    tab.type("Day", "2027-03-04")
    expect not tab.is_visible("Galgallo would lose a visit.")
    tab.click("Save")
    expect tab.texts(css(".waits strong")) == ["23 days", "14+ days"]
    tab.click("Remove Kargi, Sun 7 Mar")
    expect tab.is_visible("Dida and Galgallo will lose a visit.")
    tab.click("Remove")
    expect tab.texts(css(".waits strong")) == ["23 days", "15 days"]
  })
}

test "a contact who opens the plan's address is refused" with scenarios, test_tabs {
  play(() => {
    tab = busy_library().ann.open_tab("/plan")
    expect tab.is_visible("Go to the first page") and not tab.screen().contains("Dida")
  })
}

test "the chart draws the stays, the route through them, and where another stop would fit"
    with scenarios, test_tabs {
  play(() => {
    tab = busy_library().librarian.open_tab("/plan")
    expect tab.texts(css(".chart-span")) == ["22 Feb – 4 Apr"]
    expect tab.texts(css(".chart-names div")) == ["Kargi", "Korr", "Maikona"]
    expect tab.texts(css(".chart-bar")) == ["Galgallo", "Dida", "Galgallo", "Dida"]

    // The stay at Maikona begins 16 days into the 42, and lasts for 21.
    style = tab.attribute(css(".chart-row:nth-child(4) .chart-bar"), "style") else never
    expect style.contains("left: 38.09") and style.contains("width: 50")

    // Kargi's row is 62 pixels high, with two lanes, and Korr's is 42.
    expect tab.attribute(css("polyline"), "points") == "8.5,72 13.5,10 17.5,114 31.5,72"

    // Korr has room on 3 and 4 March, Kargi on 5, 6 and 15 to 20, and Maikona on 12 to 19.
    expect tab.count(css(".chart-cell.has-room")) == 2 + 8 + 8
    expect tab.count(css(".chart-cell.is-stop")) == 4
      and tab.count(css(".chart-cell.is-empty")) == 1
    tab.click("Later weeks")
    expect tab.texts(css(".chart-bar")) == ["Galgallo", "Dida", "Dida"]
  })
}

test "on a phone the chart opens at today, whichever day of the week that is"
    with scenarios, test_tabs {
  set_time_limit(2m)
  play(() => {
    _ = busy_library()
    wait(24h * each(0, 6))
    tab = signed_in("admin").open_tab("/groups")
    tab.resize(390, 800)
    tab.click("Plan")
    (names, today) =
      (tab.bounding_box(css(".chart-names")), tab.bounding_box(css(".chart-ruler .today")))
    expect (today.x - (names.x + names.width)).abs() < 2.0
  })
}

test "pressing the chart plans a stop on that day, or changes the one that's there"
    with scenarios, test_tabs {
  play(() => {
    tab = busy_library().librarian.open_tab("/plan")
    tab.click(css(`[data-tip="Korr, Wed 3 Mar: Galgallo"]`))
    tab.type("Day", "2027-03-04")
    tab.press("escape")
    tab.click(css(`[data-tip="Kargi, Tue 16 Mar: Galgallo"]`))
    tab.click("Save")
    tab.click("Stop at Kargi, Tue 16 Mar: Galgallo")
    expect tab.is_visible("Change this stop") and tab.value("Day") == "2027-03-16"
  })
}

test "groups are ranked by the wait that they face, and not by how long they've waited so far"
    with scenarios, test_tabs {
  play(() => {
    it = small_library()
    it.ann.send(Server.stays.add(it.galgallo, staying(it.korr, 1, 30)))
    add_stops(it.librarian, [stopping(it.korr, 1), stopping(it.korr, 16)])
    tab = it.librarian.open_tab("/plan")
    expect tab.texts(css(".waits strong")) == ["20+ days", "15 days"]
    expect tab.texts(css(".coming .date-tile small")) == ["Today", "Tue"]

    // Dida has waited 5 of its 20 days.
    expect tab.attribute(css(".waits li:first-child .waited"), "style")?.contains("25%") == true
    expect tab.attribute(css(".waits li:first-child .to-come"), "style")?.contains("75%") == true

    remove_stop(it.librarian, 1)
    add_stops(it.librarian, [stopping(it.korr, 2), stopping(it.korr, 18)])
    expect waits_in(plan_for(it.librarian)) == ["Dida 22", "Galgallo 21 14 2 0"]
  })
}

test "a group that no stop meets is ranked above one that waits as long for a visit"
    with scenarios, test_tabs {
  play(() => {
    it = small_library()
    _ = add_group(it.librarian, "Orguba", waiting_since: march(-19))
    it.ann.send(Server.stays.add(it.galgallo, staying(it.korr, 1, 20)))
    add_stops(it.librarian, [stopping(it.korr, 5)])
    tab = it.librarian.open_tab("/plan")
    expect tab.texts(css(".waits a")) == ["Orguba", "Galgallo", "Dida"]
    expect tab.texts(css(".waits strong")) == ["24+ days", "24 days", "9+ days"]
    tab.click("Groups")
    expect tab.texts(css("tbody .row-link")) == ["Orguba", "Galgallo", "Dida"]
  })
}

test "groups that would wait as long are ranked by name, whichever was added first"
    with scenarios, test_tabs {
  play(() => {
    it = march_library()
    for name in ["Elema", "Abudo"] { _ = add_group(it.librarian, name, waiting_since: march(-8)) }
    tab = it.librarian.open_tab("/plan")
    expect tab.texts(css(".waits a")) == ["Abudo", "Elema", "Boru", "Galgallo", "Dida"]
    expect tab.texts(css(".waits strong"))
      == ["25+ days", "25+ days", "18+ days", "14+ days", "14 days"]
  })
}

test "a stop isn't removed on the word that it meets nobody, once a group is coming"
    with scenarios, test_tabs {
  play(() => {
    it = small_library()
    add_stops(it.librarian, [stopping(it.korr, 5)])
    tab = it.librarian.open_tab("/plan")
    tab.click("Remove Korr, Fri 5 Mar")
    expect tab.is_visible("It meets nobody.")
    it.ann.send(Server.stays.add(it.galgallo, staying(it.korr, 1, 20)))
    wait(10s)
    tab.click("Remove")
    expect plan_for(it.librarian).stops.size == 1

    tab.click("Remove Korr, Fri 5 Mar")
    expect tab.is_visible("Galgallo will lose a visit.")
    tab.click("Remove")
    expect plan_for(it.librarian).stops.is_empty()
  })
}

fn put_at_korr(it: Library, names: [Text]) {
  for (name, id) in [("Dida", it.dida), ("Galgallo", it.galgallo)] {
    remove_all_stays(it.librarian, id)
    if names.has(name) {
      it.librarian.send(Server.stays.add(id, staying(it.korr, 5, 5)))
    }
  }
}

// The groups may change their plans before the page has heard.
test "a stop is removed just when it meets the groups that the page asked about"
    with scenarios, test_tabs {
  set_time_limit(5m)
  choices: List<List<Text>> = [[], ["Dida"], ["Galgallo"], ["Dida", "Galgallo"]]
  (when_asked, when_pressed) = (each(0..4), each(0..4))
  play(() => {
    it = small_library()
    add_stops(it.librarian, [stopping(it.korr, 5)])
    put_at_korr(it, choices[when_asked])
    tab = it.librarian.open_tab("/plan")
    tab.click("Remove Korr, Fri 5 Mar")
    expect choices[when_asked].all(name => tab.has_text(css("dialog"), name))
    tab.set_network(:offline)
    put_at_korr(it, choices[when_pressed])
    tab.click("Remove")
    tab.set_network(:ok)
    wait(20s)
    expect plan_for(it.librarian).stops.is_empty() == (when_pressed == when_asked)
  })
}
