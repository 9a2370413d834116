import test_tabs { BrowserTab, css }
import server/scenarios { anonymous, becomes_true, wait }
import ../share/days { march, short }
import ./account { signed_in }
import ./helpers {
  add_place, add_stops, group_named, plan_for, remove_place, staying, stays_of, stopping,
  visit_days,
}
import ./main { play }
import ./notices
import ./people { invited }
import ./seasons { busy_library, march_library, small_library }

fn enter_stay(tab: BrowserTab, place: Str, first: Str, last: Str) {
  tab.type("Watering place", place)
  tab.type("First day", first)
  tab.type("Last day", last)
  tab.click("Save")
}

test "a contact adds, changes and removes their group's stays" with scenarios, test_tabs {
  play(() => {
    tab = small_library().ann.open_tab("/")
    tab.click("Add a stay")
    enter_stay(tab, "Kargi", "2027-03-10", "2027-03-20")
    tab.click("Add a stay")
    expect tab.value("First day") == "2027-03-21"
    enter_stay(tab, "Korr", "2027-02-25", "2027-03-09")
    expect tab.texts(css(".stays strong")) == ["Korr", "Kargi"]
    expect tab.texts(css(".stay-dates"))
      == ["25 Feb – 9 Mar · 13 days", "10 Mar – 20 Mar · 11 days"]
    expect tab.count(css(".stays .badge", text: "Here now")) == 1

    tab.click("Change Kargi, 10 Mar – 20 Mar")
    enter_stay(tab, "Maikona", "2027-03-12", "2027-03-12")
    tab.click("Remove Korr, 25 Feb – 9 Mar")
    tab.click("Remove")
    expect tab.texts(css(".stays strong")) == ["Maikona"]
    expect tab.texts(css(".stay-dates")) == ["12 Mar · 1 day"]
  })
}

test "a contact is told what's wrong with their dates" with scenarios, test_tabs {
  play(() => {
    it = small_library()
    it.ann.send(Server.stays.add(it.galgallo, staying(it.korr, 1, 9)))
    tab = it.ann.open_tab("/")
    tab.click("Add a stay")
    enter_stay(tab, "Kargi", "2027-03-09", "2027-03-20")
    expect tab.is_visible(
      "Those days overlap the stay at Korr, 1 Mar – 9 Mar. Change that one first."
    )
    enter_stay(tab, "Kargi", "2027-03-20", "2027-03-10")
    expect tab.is_visible("The last day can't be before the first.")
    enter_stay(tab, "Kargi", "2027-03-10", "2028-03-20")
    expect tab.is_visible("Choose a day from 1 Dec 2026 to 28 Aug 2027.")
    expect stays_of(it.ann, it.galgallo).size == 1
  })
}

test "a stay that began long ago can still be lengthened" with scenarios {
  play(() => {
    it = small_library()
    it.ann.send(Server.stays.add(it.galgallo, staying(it.korr, -89, 9)))
    wait(48h)
    [listed] = stays_of(it.ann, it.galgallo) else never
    longer = Edit.of(listed.details, staying(it.korr, -89, 20))
    expect it.ann.send(Server.stays.update(it.galgallo, listed.stay.id, longer))
      == staying(it.korr, -89, 20)
  })
}

test "a contact can't see or change another group's movements" with scenarios {
  play(() => {
    it = small_library()
    it.ann.send(Server.stays.add(it.galgallo, staying(it.korr, 1, 9)))
    [listed] = stays_of(it.librarian, it.galgallo) else never
    change = Edit.of(listed.details, staying(it.kargi, 1, 9))
    expect stays_of(it.bo, it.galgallo) fails e and e.kind is :not_found
    expect stays_of(anonymous(), it.galgallo) fails e and e.kind is :signed_out
    expect it.bo.send(Server.stays.add(it.galgallo, staying(it.korr, 20, 21))) fails e
      and e.kind is :not_found
    for group_id in [copy it.galgallo, copy it.dida] {
      expect it.bo.send(Server.stays.update(group_id, listed.stay.id, change)) fails e
        and e.kind is :not_found
      expect it.bo.send(Server.stays.remove(group_id, Seen.of(listed.stay))) fails e
        and e.kind is :not_found
    }

    expect stays_of(it.ann, it.galgallo) == [listed]
  })
}

test "a contact who is taken off a group loses sight of it, even on an open page"
    with scenarios, test_tabs {
  play(() => {
    it = small_library()
    tab = it.ann.open_tab("/")
    expect tab.is_visible("Galgallo")
    it.librarian.send(Server.people.set_group(it.ann_id, none))
    expect stays_of(it.ann, it.galgallo) fails e and e.kind is :not_found
    expect becomes_true(15s, () => tab.is_visible("You don't speak for a group yet"))
  })
}

test "a contact's old screen can't undo what a librarian has entered for them" with scenarios {
  play(() => {
    it = small_library()
    it.ann.send(Server.stays.add(it.galgallo, staying(it.korr, 1, 9)))
    [ListedStay { stay, details }] = stays_of(it.ann, it.galgallo) else never
    by_phone = Edit.of(details, staying(it.korr, 1, 12))
    _ = it.librarian.send(Server.stays.update(it.galgallo, stay.id, by_phone))
    late = Edit.of(details, staying(it.korr, 1, 5))
    expect it.ann.send(Server.stays.update(it.galgallo, stay.id, late)) fails e
      and e.code == "changed_elsewhere"
    expect it.ann.send(Server.stays.remove(it.galgallo, Seen.of(stay))) fails e
      and e.code == "changed_elsewhere"
  })
}

test "a stay is saved once, whatever a weak signal does" with scenarios, test_tabs {
  play(() => {
    it = small_library()
    tab = it.ann.open_tab("/")
    tab.click("Add a stay")
    tab.set_network(each(:lost_request(1), :lost_reply(1), :repeat(5s)))
    enter_stay(tab, "Kargi", "2027-03-10", "2027-03-20")
    wait(45s)
    expect tab.texts(css(".stays strong")) == ["Kargi"] and tab.count(css("dialog")) == 0
  })
}

test "a place isn't removed while a group's movements name it" with scenarios {
  play(() => {
    it = small_library()
    balesa = add_place(it.librarian, "Balesa")
    it.ann.send(Server.stays.add(it.galgallo, staying(balesa, 1, 9)))
    expect remove_place(it.librarian, "Balesa") fails e
      and e.message == "Balesa is in Galgallo's movements, so it has to stay."
  })
}

// ## Warnings of the visits that would go

test "a contact is warned before new dates cost them a visit" with scenarios, test_tabs {
  play(() => {
    tab = busy_library().bo.open_tab("/")
    tab.click("Change Maikona, 10 Mar – 30 Mar")
    tab.type("First day", "2027-03-11")
    expect tab.count(css("dialog .alert")) == 0
    tab.type("First day", "2027-03-12")
    expect tab.has_text(css("dialog .alert"), "This would miss the library on Thu 11 Mar.")
    tab.click("Save")
    expect tab.texts(css(".visits strong")) == ["Kargi"]
  })
}

const erases_3_march = "This would erase the visit on Wed 3 Mar. If the group has moved since, end this stay and add another."

// On 5 March, Galgallo's contact or a librarian opens its stay at Korr, where we met on the 3rd.
fn open_galgallos_stay(name: Str) -> BrowserTab {
  it = march_library()
  wait(24h * 4)
  tab = signed_in(name).open_tab(if name == "admin" { "/groups/{it.galgallo}" } else { "/" })
  tab.click("Change Korr, 1 Mar – 9 Mar")
  tab
}

test "a change that would erase a visit that was made is warned of, and can still be saved"
    with scenarios, test_tabs {
  play(() => {
    tab = open_galgallos_stay(each("ann", "admin"))
    expect tab.has_text(css(".next-visit"), "The wait so far is 2 days")
    tab.type("Last day", "2027-03-05")
    expect tab.count(css("dialog .alert")) == 0
    tab.type("First day", "2027-03-05")
    expect tab.texts(css("dialog .alert")) == [erases_3_march]
    tab.type("First day", "2027-03-01")
    tab.type("Last day", "2027-03-09")
    tab.type("Watering place", "Kargi")
    expect tab.texts(css("dialog .alert")) == [erases_3_march]
    tab.click("Save")
    expect tab.has_text(css(".next-visit"), "The wait so far is 13 days")
  })
}

test "the warning of an erased visit fits on a phone" with scenarios, test_tabs {
  set_time_limit(2m)
  play(() => {
    tab = open_galgallos_stay(each("ann", "admin"))
    tab.resize(320, 700)
    tab.type("Watering place", "Kargi")
    (warning, save) = (tab.bounding_box(css("dialog .alert")), tab.bounding_box("Save"))
    expect warning.x >= 0.0 and warning.x + warning.width <= 320.0
    expect warning.y + warning.height <= save.y and save.y + save.height <= 700.0
    expect not tab.overflows_horizontally(css("dialog .alert"))
  })
}

test "removing a stay asks about each visit that would go, and cancelling changes nothing"
    with scenarios, test_tabs {
  play(() => {
    it = march_library()
    boru = group_named(it.librarian, "Boru")
    (didas, borus) = (it.bo.open_tab("/"), invited("cy", group_id: boru).0.open_tab("/"))
    borus.click("Earlier stays")
    before = plan_for(it.librarian)
    expect asked_on_removing(didas, "Kargi, 1 Mar – 7 Mar")
      == ["Remove Kargi, 1 Mar – 7 Mar?", "This would miss the library on Sat 6 Mar."]
    expect asked_on_removing(borus, "Kargi, 25 Feb – 28 Feb")
      == ["Remove Kargi, 25 Feb – 28 Feb?", "This would erase the visit on Sat 27 Feb."]
    expect asked_on_removing(borus, "Maikona, 13 Mar – 20 Mar")
      == ["Remove Maikona, 13 Mar – 20 Mar?"]
    expect plan_for(it.librarian) == before and it.librarian.send(Server.notices.list()).is_empty()
  })
}

fn asked_on_removing(tab: BrowserTab, stay: Str) -> List<Text> {
  tab.click("Remove {stay}")
  question = tab.texts(css("dialog :is(h2, p)"))
  tab.click("Cancel")
  question
}

type Edge = Int where -3 <= it <= 5

// The stay has visits 90 days ago, yesterday, today and tomorrow, and the next stay has one too.
// With no last day it's removed, and with no first day it keeps its own.
test "whatever is done to a stay, the page first names just the visits that then go" (
  first: Edge?,
  last: Edge?,
  moves: Bool,
) with scenarios, test_tabs {
  set_time_limit(5m)
  play(() => {
    it = small_library()
    it.ann.send(Server.stays.add(it.galgallo, staying(it.korr, -89, 5)))
    it.ann.send(Server.stays.add(it.galgallo, staying(it.korr, 6, 9)))
    add_stops(it.librarian, [-89, 0, 1, 2, 8].map(day => stopping(it.korr, day)))
    add_stops(it.librarian, [stopping(it.kargi, -3), stopping(it.kargi, 5)])
    (before, tab) = (visit_days(it.ann, it.galgallo), it.ann.open_tab("/"))
    if last is some(last_day) {
      tab.click("Change Korr, 1 Dec – 5 Mar")
      if moves { tab.type("Watering place", "Kargi") }
      if first is some(day) {
        tab.type("First day", "{date_of(march(min(day, last_day)))}")
      }

      tab.type("Last day", "{date_of(march(last_day))}")
    } else {
      tab.click("Remove Korr, 1 Dec – 5 Mar")
    }

    said = tab.texts(css("dialog p")).join(" ")
    tab.click(if last is none { "Remove" } else { "Save" })
    expect tab.count(css("dialog")) == 0
    gone = before.filter(day => not visit_days(it.ann, it.galgallo).has(day))
    expect said.split_text("This would ").list().size == 1 + gone.size
    for day in gone {
      harm = if day < 1 { "erase the visit" } else { "miss the library" }
      expect said.contains("This would {harm} on {short(march(day))}.")
    }
  })
}
