import test_tabs { css }
import server/scenarios
import ./account { signed_in }
import ./helpers { add_place }
import ./main { play }

test "a librarian records a walk, corrects it and removes it" with scenarios, test_tabs {
  play(() => {
    librarian = signed_in("admin")
    _ = (add_place(librarian, "Korr"), add_place(librarian, "Kargi"))
    tab = librarian.open_tab("/places")
    tab.type("From", "Korr")
    tab.type("To", "Kargi")
    tab.type("Walking days", "3")
    tab.click("Record")
    expect tab.texts(css(".walks li > div")) == ["Kargi ↔ Korr"]
    expect tab.texts(css(".walks .badge")) == ["3 days"]

    tab.click("Edit the walk Kargi ↔ Korr")
    tab.type("Days", "1")
    tab.click("Save")
    expect tab.texts(css(".walks .badge")) == ["1 day"]

    tab.click("Remove Korr")
    tab.click("Remove")
    expect tab.has_text(css("body"), "Korr has a recorded walk. Remove that first.")
    tab.click("Remove the walk Kargi ↔ Korr")
    tab.click("Remove")
    expect librarian.send(Server.walks.list()).is_empty()
  })
}

test "a walk joins two places that exist, and is recorded once for both directions" with scenarios {
  play(() => {
    librarian = signed_in("admin")
    (korr, kargi) = (add_place(librarian, "Korr"), add_place(librarian, "Kargi"))
    librarian.send(Server.walks.add(korr, kargi, 3))
    expect librarian.send(Server.walks.add(kargi, korr, 2)) fails e
      and e.message == "That walk is already recorded, as 3 days."
    expect librarian.send(Server.walks.add(korr, korr, 2)) fails e
      and e.message == "Choose two different places."
    expect librarian.send(Server.walks.add(korr, "nowhere", 2)) fails e and e.kind is :not_found
  })
}
