import test_tabs { BrowserTab, css }
import server/scenarios { TestClient, anonymous, becomes_true, wait }
import ./helpers { add_place, remove_place, staying, stays_of }
import ./main { play }
import ./people { invited }
import ./seasons { small_library }

fn enter_stay(tab: BrowserTab, place: Str, first: Str, last: Str) {
  tab.type("Watering place", place)
  tab.type("First day", first)
  tab.type("Last day", last)
  tab.click("Save")
}

test "a contact adds, changes and removes their group's stays" with scenarios, test_tabs {
  play(() => {
    tab = small_library().ann.open_tab("/")
    tab.click("Add a stay")
    enter_stay(tab, "Kargi", "2027-03-10", "2027-03-20")
    tab.click("Add a stay")
    expect tab.value("First day") == "2027-03-21"
    enter_stay(tab, "Korr", "2027-02-25", "2027-03-09")
    expect tab.texts(css(".stays strong")) == ["Korr", "Kargi"]
    expect tab.texts(css(".stay-dates"))
      == ["25 Feb – 9 Mar · 13 days", "10 Mar – 20 Mar · 11 days"]
    expect tab.count(css(".stays .badge", text: "Here now")) == 1

    tab.click("Change Kargi, 10 Mar – 20 Mar")
    enter_stay(tab, "Maikona", "2027-03-12", "2027-03-12")
    tab.click("Remove Korr, 25 Feb – 9 Mar")
    tab.click("Remove")
    expect tab.texts(css(".stays strong")) == ["Maikona"]
    expect tab.texts(css(".stay-dates")) == ["12 Mar · 1 day"]
  })
}

test "a contact is told what's wrong with their dates" with scenarios, test_tabs {
  play(() => {
    it = small_library()
    it.ann.send(Server.stays.add(it.galgallo, staying(it.korr, 1, 9)))
    tab = it.ann.open_tab("/")
    tab.click("Add a stay")
    enter_stay(tab, "Kargi", "2027-03-09", "2027-03-20")
    expect tab.is_visible(
      "Those days overlap the stay at Korr, 1 Mar – 9 Mar. Change that one first."
    )
    enter_stay(tab, "Kargi", "2027-03-20", "2027-03-10")
    expect tab.is_visible("The last day can't be before the first.")
    enter_stay(tab, "Kargi", "2027-03-10", "2028-03-20")
    expect tab.is_visible("Choose a day from 1 Dec 2026 to 28 Aug 2027.")
    expect stays_of(it.ann, it.galgallo).size == 1
  })
}

test "a stay that began long ago can still be lengthened" with scenarios {
  play(() => {
    it = small_library()
    it.ann.send(Server.stays.add(it.galgallo, staying(it.korr, -89, 9)))
    wait(48h)
    [listed] = stays_of(it.ann, it.galgallo) else never
    longer = Edit.of(listed.details, staying(it.korr, -89, 20))
    expect it.ann.send(Server.stays.update(it.galgallo, listed.stay.id, longer))
      == staying(it.korr, -89, 20)
  })
}

test "a contact can't see or change another group's movements" with scenarios {
  play(() => {
    it = small_library()
    it.ann.send(Server.stays.add(it.galgallo, staying(it.korr, 1, 9)))
    [listed] = stays_of(it.librarian, it.galgallo) else never
    change = Edit.of(listed.details, staying(it.kargi, 1, 9))
    expect stays_of(it.bo, it.galgallo) fails e and e.kind is :not_found
    expect stays_of(anonymous(), it.galgallo) fails e and e.kind is :signed_out
    expect it.bo.send(Server.stays.add(it.galgallo, staying(it.korr, 20, 21))) fails e
      and e.kind is :not_found
    for group_id in [copy it.galgallo, copy it.dida] {
      expect it.bo.send(Server.stays.update(group_id, listed.stay.id, change)) fails e
        and e.kind is :not_found
      expect it.bo.send(Server.stays.remove(group_id, Seen.of(listed.stay))) fails e
        and e.kind is :not_found
    }

    expect stays_of(it.ann, it.galgallo) == [listed]
  })
}

test "a contact who is taken off a group loses sight of it, even on an open page"
    with scenarios, test_tabs {
  play(() => {
    it = small_library()
    tab = it.ann.open_tab("/")
    expect tab.is_visible("Galgallo")
    it.librarian.send(Server.people.set_group(it.ann_id, none))
    expect stays_of(it.ann, it.galgallo) fails e and e.kind is :not_found
    expect becomes_true(15s, () => tab.is_visible("You don't speak for a group yet"))
  })
}

test "a contact's old screen can't undo what a librarian has entered for them" with scenarios {
  play(() => {
    it = small_library()
    it.ann.send(Server.stays.add(it.galgallo, staying(it.korr, 1, 9)))
    [ListedStay { stay, details }] = stays_of(it.ann, it.galgallo) else never
    by_phone = Edit.of(details, staying(it.korr, 1, 12))
    _ = it.librarian.send(Server.stays.update(it.galgallo, stay.id, by_phone))
    late = Edit.of(details, staying(it.korr, 1, 5))
    expect it.ann.send(Server.stays.update(it.galgallo, stay.id, late)) fails e
      and e.code == "changed_elsewhere"
    expect it.ann.send(Server.stays.remove(it.galgallo, Seen.of(stay))) fails e
      and e.code == "changed_elsewhere"
  })
}

test "a stay is saved once, whatever a weak signal does" with scenarios, test_tabs {
  play(() => {
    it = small_library()
    tab = it.ann.open_tab("/")
    tab.click("Add a stay")
    tab.set_network(each(:lost_request(1), :lost_reply(1), :repeat(5s)))
    enter_stay(tab, "Kargi", "2027-03-10", "2027-03-20")
    wait(45s)
    expect tab.texts(css(".stays strong")) == ["Kargi"] and tab.count(css("dialog")) == 0
  })
}

test "a place isn't removed while a group's movements name it" with scenarios {
  play(() => {
    it = small_library()
    balesa = add_place(it.librarian, "Balesa")
    it.ann.send(Server.stays.add(it.galgallo, staying(balesa, 1, 9)))
    expect remove_place(it.librarian, "Balesa") fails e
      and e.message == "Balesa is in Galgallo's movements, so it has to stay."
  })
}
