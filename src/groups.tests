import test_tabs { css }
import server/scenarios { wait }
import ../share/days { day_and_month, march }
import ./account { signed_in }
import ./helpers {
  add_group, add_place, add_stops, group_details, remove_group, remove_place, set_waiting_since,
  staying, stopping,
}
import ./main { play }
import ./notices
import ./people { invited }
import ./seasons { small_library }
import ./stays

test "a librarian adds a group, and can't say that its wait begins tomorrow"
    with scenarios, test_tabs {
  play(() => {
    tab = signed_in("admin").open_tab("/groups")
    tab.click("Add a group")
    tab.type("Name", "Galgallo")
    tab.type("Waiting since", "2027-03-02")
    tab.click("Save")
    expect tab.is_visible("Choose today or an earlier day.")
    tab.type("Waiting since", "2027-02-01")
    tab.click("Save")
    expect tab.texts(css("h1")) == ["Galgallo"]
    expect tab.has_text(css("main"), "No contact yet")
  })
}

test "two groups can't have the same name" with scenarios {
  play(() => {
    librarian = signed_in("admin")
    _ = add_group(librarian, "Galgallo")
    expect add_group(librarian, "galgallo ") fails e
      and e.message == "There's already a group with that name."
  })
}

test "removing a group leaves its contact with an account and no group" with scenarios, test_tabs {
  play(() => {
    librarian = signed_in("admin")
    galgallo = add_group(librarian, "Galgallo")
    (ann, _) = invited("ann", group_id: galgallo)
    tab = librarian.open_tab("/groups/{galgallo}")
    expect tab.has_text(css("main"), "Contact: ann")
    tab.click("Remove Galgallo")
    tab.click("Remove")
    expect tab.address() == "/groups"
    expect librarian.send(Server.people.list()).all(person => person.group_id is none)
    expect ann.send(Server.account.me()).name == "ann"
  })
}

test "a removed group's movements and notice are erased" with scenarios {
  play(() => {
    it = small_library()
    balesa = add_place(it.librarian, "Balesa")
    it.ann.send(Server.stays.add(it.galgallo, staying(balesa, 1, 9)))
    [listed] = it.librarian.send(Server.notices.list()) else never
    remove_group(it.librarian, it.galgallo)
    remove_place(it.librarian, "Balesa")
    expect it.librarian.send(Server.notices.settle(Seen.of(listed.notice), none)) fails e
      and e.kind is :not_found
  })
}

// ## Waiting since

test "a group's wait can't be begun more than 730 days ago" with scenarios, test_tabs {
  play(() => {
    it = small_library()
    is_new = each(true, false)
    tab = it.librarian.open_tab(if is_new { "/groups" } else { "/groups/{it.galgallo}" })
    tab.click(if is_new { "Add a group" } else { "Edit Galgallo" })
    tab.type("Name", "Boru")
    tab.type("Waiting since", each("0026-12-20", "2025-02-28"))
    tab.click("Save")
    expect tab.is_visible("Choose 1 Mar 2025 or a later day.")
    expect tab.attribute("Waiting since", "aria-invalid") == "true"
    tab.type("Waiting since", "2025-03-01")
    tab.click("Save")
    expect tab.texts(css("h1")) == ["Boru"]
  })
}

test "the server refuses such a day too, at that field" with scenarios {
  play(() => {
    it = small_library()
    was = group_details(it.librarian, it.galgallo)
    waiting_since = Date.parse(each("0026-12-20", "2025-02-28")) else never
    early = GroupDetails { name: "Boru", waiting_since }
    expect it.librarian.send(Server.groups.add(early)) fails e
      and e.field == "waiting_since"
      and e.message == "Choose 1 Mar 2025 or a later day."
    expect it.librarian.send(Server.groups.update(it.galgallo, Edit.of(was, early))) fails e
      and e.field == "waiting_since"
    expect group_details(it.librarian, it.galgallo) == was
  })
}

test "a group whose wait began over 730 days ago keeps that day when it's renamed"
    with scenarios, test_tabs {
  play(() => {
    id = add_group(signed_in("admin"), "Boru", waiting_since: march(1) - 730)
    wait(24h)
    librarian = signed_in("admin")
    renamed = GroupDetails {
      ..group_details(librarian, id),
      name: "Boru camp",
      note: "By the wells",
    }

    tab = librarian.open_tab("/groups/{id}")
    tab.click("Edit Boru")
    tab.type("Name", renamed.name)
    tab.type("Note", renamed.note)
    tab.click("Save")
    expect group_details(librarian, id) == renamed and "{renamed.waiting_since}" == "2025-03-01"

    earlier = GroupDetails { ..renamed, waiting_since: date_of(march(0) - 730) }
    expect librarian.send(Server.groups.update(id, Edit.of(renamed, earlier))) fails e
      and e.message == "Choose 2 Mar 2025 or a later day."
  })
}

test "the ranking and a contact's page give the year of a wait that began over 180 days ago"
    with scenarios, test_tabs {
  play(() => {
    it = small_library()
    (date, waited, shown) = each(("2026-09-01", 181, "1 Sep 2026"), ("2026-09-02", 180, "2 Sep"))
    set_waiting_since(it.librarian, it.galgallo, (Date.parse(date) else never).day_number())
    expect it.librarian.open_tab("/plan").texts(css(".waits small"))[0]
      == "Since {shown}, and no visit is planned"
    expect it.ann.open_tab("/").is_visible("The wait so far is {waited} days, since {shown}.")
  })
}

// This reads all of each screen, so it also covers a new part that shows the day. Galgallo has a
// notice with suggestions, and may have a visit to end its wait.
test "no screen leaves the year off a wait's first day that's over 180 days ago, or adds it sooner"
    with scenarios, test_tabs {
  set_time_limit(2m)
  play(() => {
    it = small_library()
    (days_ago, has_visit) = (each(180, 181, 500), each(true, false))
    first_day = march(1) - days_ago
    set_waiting_since(it.librarian, it.galgallo, first_day)
    it.ann.send(Server.stays.add(it.galgallo, staying(it.korr, 1, 30)))
    if has_visit { add_stops(it.librarian, [stopping(it.korr, 25)]) }
    plan = it.librarian.open_tab("/plan")
    if has_visit { plan.click("Less urgent: new plans from 1 group") }
    screens = [
      plan.screen(),
      it.librarian.open_tab("/groups/{it.galgallo}").screen(),
      it.ann.open_tab("/").screen(),
    ]

    for screen in screens {
      parts = screen.split_text(" {day_and_month(first_day)}").list()
      expect parts.size > 1
      for after in parts[1..] {
        expect after.starts_with(" {date_of(first_day).year}") == (days_ago > 180)
      }
    }
  })
}
