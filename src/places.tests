import test_tabs { css }
import server/scenarios { TestClient }
import ./account { joined, signed_in }
import ./main { play }

pub fn add_place(librarian: TestClient, name: Str) -> Text {
  librarian.send(Server.places.add(PlaceDetails { name }))
}

test "a librarian adds, renames and removes a place" with scenarios, test_tabs {
  play(() => {
    tab = signed_in("admin").open_tab("/places")
    for name in ["Korr", "Kargi"] {
      tab.click("Add a place")
      tab.type("Name", name)
      tab.click("Save")
    }

    expect tab.texts(css(".places strong")) == ["Kargi", "Korr"]
    tab.click("Edit Kargi")
    tab.type("Name", "Maikona")
    tab.click("Save")
    expect tab.texts(css(".places strong")) == ["Korr", "Maikona"]
    tab.click("Remove Korr")
    tab.click("Remove")
    expect tab.texts(css(".places strong")) == ["Maikona"]
  })
}

test "a second place with the same name, or half a position, is refused" with scenarios, test_tabs {
  play(() => {
    librarian = signed_in("admin")
    _ = add_place(librarian, "Korr")
    tab = librarian.open_tab("/places")
    tab.click("Add a place")
    tab.type("Name", " KORR")
    tab.click("Save")
    expect tab.is_visible("There's already a place with that name.")
    tab.type("Name", "Kargi")
    tab.type("Latitude", "2.5")
    tab.click("Save")
    expect tab.is_visible("Give both a latitude and a longitude, or leave both blank.")
  })
}

test "a contact can't add a place" with scenarios {
  play(() => {
    expect add_place(joined("ann"), "Korr") fails e and e.kind is :forbidden
  })
}
