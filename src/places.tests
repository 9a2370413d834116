import test_tabs { css }
import server/scenarios
import ./account { joined, signed_in }
import ./helpers { add_place }
import ./main { play }
import ./walks

test "a librarian adds, renames and removes a place" with scenarios, test_tabs {
  play(() => {
    tab = signed_in("admin").open_tab("/places")
    for name in ["Korr", "Kargi"] {
      tab.click("Add a place")
      tab.type("Name", name)
      tab.click("Save")
    }

    expect tab.texts(css(".places strong")) == ["Kargi", "Korr"]
    tab.click("Edit Kargi")
    tab.type("Name", "Maikona")
    tab.click("Save")
    expect tab.texts(css(".places strong")) == ["Korr", "Maikona"]
    tab.click("Remove Korr")
    tab.click("Remove")
    expect tab.texts(css(".places strong")) == ["Maikona"]
  })
}

test "a second place with the same name, or half a position, is refused" with scenarios, test_tabs {
  play(() => {
    librarian = signed_in("admin")
    _ = add_place(librarian, "Korr")
    tab = librarian.open_tab("/places")
    tab.click("Add a place")
    tab.type("Name", " KORR")
    tab.click("Save")
    expect tab.is_visible("There's already a place with that name.")
    tab.type("Name", "Kargi")
    tab.type("Latitude", "2.5")
    tab.click("Save")
    expect tab.is_visible("Give both a latitude and a longitude, or leave both blank.")
  })
}

test "a contact can't add a place" with scenarios {
  play(() => {
    expect add_place(joined("ann"), "Korr") fails e and e.kind is :forbidden
  })
}

test "the map has north at the top, and leaves out a place that has no position"
    with scenarios, test_tabs {
  play(() => {
    librarian = signed_in("admin")
    korr = librarian.send(Server.places.add(PlaceDetails {
      name: "Korr",
      latitude: 2.0,
      longitude: 37.0,
    }))

    kargi = librarian.send(Server.places.add(PlaceDetails {
      name: "Kargi",
      latitude: 3.0,
      longitude: 38.0,
    }))

    _ = add_place(librarian, "Balesa")
    librarian.send(Server.walks.add(korr, kargi, 2))
    tab = librarian.open_tab("/places")
    expect tab.texts(css(".pin")) == ["Kargi", "Korr"] and tab.texts(css(".trail")) == ["2"]
    expect tab.attribute(css(".pin", text: "Kargi"), "transform") == "translate(350 110)"
    expect tab.attribute(css(".pin", text: "Korr"), "transform") == "translate(50 410)"
    expect tab.texts(css(".places li:first-child .badge")) == ["No walk yet"]
    expect tab.count(css(".places .badge")) == 1
  })
}
