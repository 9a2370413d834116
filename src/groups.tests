import test_tabs { css }
import server/scenarios { TestClient }
import ../share/days { Day, march }
import ./account { signed_in }
import ./main { play }
import ./people { invited }
import ./places { add_place }
import ./stays { small_library, staying }
import ./notices

pub fn add_group(librarian: TestClient, name: Str, waiting_since: Day = march(1)) -> Text {
  librarian.send(Server.groups.add(GroupDetails { name, waiting_since: date_of(waiting_since) }))
}

test "a librarian adds a group, and can't say that its wait begins tomorrow"
    with scenarios, test_tabs {
  play(() => {
    tab = signed_in("admin").open_tab("/groups")
    tab.click("Add a group")
    tab.type("Name", "Galgallo")
    tab.type("Waiting since", "2027-03-02")
    tab.click("Save")
    expect tab.is_visible("Choose today or an earlier day.")
    tab.type("Waiting since", "2027-02-01")
    tab.click("Save")
    expect tab.texts(css("h1")) == ["Galgallo"]
    expect tab.has_text(css("main"), "No contact yet")
  })
}

test "two groups can't have the same name" with scenarios {
  play(() => {
    librarian = signed_in("admin")
    _ = add_group(librarian, "Galgallo")
    expect add_group(librarian, "galgallo ") fails e
      and e.message == "There's already a group with that name."
  })
}

test "removing a group leaves its contact with an account and no group" with scenarios, test_tabs {
  play(() => {
    librarian = signed_in("admin")
    galgallo = add_group(librarian, "Galgallo")
    (ann, _) = invited("ann", group_id: galgallo)
    tab = librarian.open_tab("/groups/{galgallo}")
    expect tab.has_text(css("main"), "Contact: ann")
    tab.click("Remove Galgallo")
    tab.click("Remove")
    expect tab.address() == "/groups"
    expect librarian.send(Server.people.list()).all(person => person.group_id is none)
    expect ann.send(Server.account.me()).name == "ann"
  })
}

test "a removed group's movements and notice are erased" with scenarios {
  play(() => {
    it = small_library()
    balesa = add_place(it.librarian, "Balesa")
    it.ann.send(Server.stays.add(it.galgallo, staying(balesa, 1, 9)))
    [listed] = it.librarian.send(Server.notices.list()) else never
    it.librarian.send(
      Server.groups.remove(Seen.of(it.librarian.send(Server.groups.one(it.galgallo)).group))
    )
    it.librarian.send(Server.places.remove(Seen.of(it.librarian.send(Server.places.list())[0])))
    expect it.librarian.send(Server.notices.settle(Seen.of(listed.notice), none)) fails e
      and e.kind is :not_found
  })
}
