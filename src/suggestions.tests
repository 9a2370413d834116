import test_tabs { css }
import server/scenarios { wait }
import ./main { play }
import ./plan { plan_for }
import ./stays { small_library, staying }
import ./stops { StopDetails, add_stops, stopping }

test "a librarian accepts a stop that's suggested on a group's screen" with scenarios, test_tabs {
  play(() => {
    it = small_library()
    add_stops(it.librarian, [stopping(it.korr, 1)])
    it.ann.send(Server.stays.add(it.galgallo, staying(it.kargi, 1, 6)))
    it.bo.send(Server.stays.add(it.dida, staying(it.kargi, 4, 4)))
    tab = it.librarian.open_tab("/groups/{it.galgallo}")
    expect tab.texts(css(".offers strong")) == ["Add a stop at Kargi on Thu 4 Mar"]
    expect tab.texts(css(".offers small"))
      == ["Books after 23 days, counting from 9 Feb. Also meets Dida."]
    tab.click("Add a stop at Kargi on Thu 4 Mar")
    expect plan_for(it.librarian).stops.size == 2 and tab.count(css(".offers li")) == 0
  })
}

test "a suggestion is refused once the route or the day has moved on" with scenarios {
  play(() => {
    it = small_library()
    it.ann.send(Server.stays.add(it.galgallo, staying(it.kargi, 1, 6)))
    [offer] = it.librarian.send(Server.suggestions.for_group(it.galgallo)) else never
    if each(true, false) { add_stops(it.librarian, [stopping(it.korr, 3)]) } else { wait(24h) }
    expect it.librarian.send(Server.suggestions.accept(it.galgallo, offer.suggestion)) fails e
      and e.message == "The plan has changed, and that suggestion no longer fits it."
  })
}

test "a stop isn't moved if another group has come to rely on it since the suggestion"
    with scenarios {
  play(() => {
    it = small_library()
    add_stops(it.librarian, [stopping(it.korr, 5)])
    it.ann.send(Server.stays.add(it.galgallo, staying(it.kargi, 5, 5)))
    [offer] = it.librarian.send(Server.suggestions.for_group(it.galgallo)) else never
    it.bo.send(Server.stays.add(it.dida, staying(it.korr, 5, 5)))
    accepting = Server.suggestions.accept(it.galgallo, offer.suggestion)
    expect it.librarian.send(accepting) fails e and e.kind is :invalid
    expect it.ann.send(accepting) fails e and e.kind is :forbidden
  })
}

test "a stop that's moved by a suggestion keeps its note" with scenarios {
  play(() => {
    it = small_library()
    add_stops(it.librarian, [StopDetails { ..stopping(it.korr, 5), note: "Bring atlases" }])
    it.ann.send(Server.stays.add(it.galgallo, staying(it.kargi, 6, 6)))
    [offer] = it.librarian.send(Server.suggestions.for_group(it.galgallo)) else never
    it.librarian.send(Server.suggestions.accept(it.galgallo, offer.suggestion))
    [stop] = plan_for(it.librarian).stops else never
    expect stop.place_id == it.kargi and stop.note == "Bring atlases"
  })
}
