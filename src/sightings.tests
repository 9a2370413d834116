import test_tabs { css }
import server/scenarios { TestClient, becomes_true, kill, start }
import ../share/days { march }
import ./helpers {
  add_group, add_stops, called_off_lines, change_stop, make_delay, remove_stop, running_late,
  staying, stop_days, stopping,
}
import ./main { play }
import ./seasons { busy_library, march_library, small_library }
import ./stays
import ./stops { StopDetails }
import ./suggestions

test "a contact sees their own visits and the days between them, and no other stop"
    with scenarios, test_tabs {
  play(() => {
    it = busy_library()
    add_stops(it.librarian, [StopDetails { ..stopping(it.kargi, 21), note: "For Dida" }])
    tab = it.ann.open_tab("/")
    expect tab.texts(css(".next-visit h2")) == ["Tuesday 2 March, at Korr"]
    expect tab.has_text(css(".next-visit"), "tomorrow")
      and tab.has_text(css(".next-visit"), "20 days")
    expect tab.texts(css(".visits strong")) == ["Korr", "Kargi"]
    expect tab.texts(css(".visits .gap")) == ["After 21 days", "After 5 days"]
    expect tab.texts(css(".near-miss")) == [
      "The library will be at Kargi on Sun 21 Mar, which is just outside the group's dates there.",
    ]
    expect not ["Maikona", "Dida", "25 Mar"].any(secret => tab.screen().contains(secret))
  })
}

test "a contact's calendar marks the days of each stay, and those with a visit"
    with scenarios, test_tabs {
  play(() => {
    tab = busy_library().bo.open_tab("/")
    expect tab.count(css(".calendar .staying")) == 6 + 21
    expect tab.texts(css(".calendar .visit .day-number")) == ["7", "11"]
    expect tab.texts(css(".calendar .today .day-number")) == ["1 Mar"]
  })
}

test "a contact who has no visit is told so, and sees one as soon as it's planned"
    with scenarios, test_tabs {
  play(() => {
    it = small_library()
    it.ann.send(Server.stays.add(it.galgallo, staying(it.korr, -10, 9)))
    add_stops(it.librarian, [stopping(it.korr, -12), stopping(it.korr, -2)])
    tab = it.ann.open_tab("/")
    expect tab.texts(css(".next-visit h2")) == ["No visit is planned yet"]
    expect tab.has_text(css(".next-visit"), "3 days") and tab.count(css(".near-miss")) == 0
    add_stops(it.librarian, [stopping(it.korr, 1)])
    expect becomes_true(15s, () => tab.is_visible("Today, at Korr"))
  })
}

test "the table of groups has where each is, and its waits" with scenarios, test_tabs {
  play(() => {
    tab = busy_library().librarian.open_tab("/groups")
    cells = tab.texts(css("tbody td"))
    expect cells[..6] == ["Galgallo", "Korr", "20 days", "Tue 2 Mar", "21 days", "ann"]
    expect cells[6..] == ["Dida", "Not known", "5 days", "Sun 7 Mar", "14+ days", "bo"]
  })
}

test "a past stop counts as a visit until a librarian removes it" with scenarios {
  play(() => {
    it = small_library()
    it.ann.send(Server.stays.add(it.galgallo, staying(it.korr, -10, 9)))
    add_stops(it.librarian, [stopping(it.korr, -2)])
    expect it.ann.send(Server.stays.of_group(it.galgallo)).library.waiting_since == march(-2)
    remove_stop(it.librarian, -2)
    expect it.ann.send(Server.stays.of_group(it.galgallo)).library.waiting_since == march(-19)
  })
}

// ## "Put off from"

// The day of each visit, and then its mark if it has one.
fn marked_visits(client: TestClient, address: Str = "/") -> List<Text> {
  client.open_tab(address).texts(css(".visits :is(.date-tile b, .put-off)"))
}

test "a visit that's put off twice keeps its first day, and one that's then lost has its last"
    with scenarios, test_tabs {
  play(() => {
    it = march_library()
    make_delay(it, running_late(it, it.korr, 3, 1))
    expect marked_visits(it.bo) == ["7 Mar", "Put off from 6 Mar", "17 Mar"]
    make_delay(it, running_late(it, it.korr, 4, 1))
    kill()
    start([])
    expect stop_days(it.librarian) == [-1, 5, 8, 12, 17]
    expect marked_visits(it.ann) == ["5 Mar", "Put off from 3 Mar"]
    expect marked_visits(it.librarian, "/groups/{it.galgallo}") == ["5 Mar", "Put off from 3 Mar"]
    expect it.ann.open_tab("/").texts(css(".next-visit :is(h2, .put-off)"))
      == ["Friday 5 March, at Korr", "Put off from 3 Mar"]
    expect marked_visits(it.bo) == ["17 Mar"]
    expect called_off_lines(it.bo)
      == ["The visit at Kargi on 7 Mar is called off. The library will be there on 8 Mar."]
  })
}

test "a group's mark has the first day on which the stop met that group" with scenarios, test_tabs {
  play(() => {
    it = march_library()
    it.ann.send(Server.stays.add(it.galgallo, staying(it.kargi, 18, 25)))
    make_delay(it, running_late(it, it.kargi, 17, 1))
    expect marked_visits(it.ann) == ["3 Mar", "18 Mar"]
    make_delay(it, running_late(it, it.kargi, 18, 5))
    expect marked_visits(it.ann) == ["3 Mar", "23 Mar", "Put off from 18 Mar"]
    expect marked_visits(it.bo) == ["6 Mar", "23 Mar", "Put off from 17 Mar"]
  })
}

test "a mark outlasts a new note, but not a change of day or place, even one that's undone"
    with scenarios, test_tabs {
  play(() => {
    it = march_library()
    make_delay(it, running_late(it, it.korr, 3, 1))
    noted = StopDetails { ..stopping(it.korr, 4), note: "Atlases", is_fixed: true }
    change_stop(it, stopping(it.korr, 4), noted)
    expect marked_visits(it.ann) == ["4 Mar", "Put off from 3 Mar"]
    moved = if each(true, false) { stopping(it.korr, 3) } else { stopping(it.kargi, 4) }
    change_stop(it, noted, moved)
    change_stop(it, moved, noted)
    expect marked_visits(it.ann) == ["4 Mar"]
  })
}

test "a suggestion that moves a stop removes its mark" with scenarios, test_tabs {
  play(() => {
    it = march_library()
    add_stops(it.librarian, [stopping(it.kargi, 18)])
    make_delay(it, running_late(it, it.kargi, 17, 1))
    expect marked_visits(it.bo)[3..] == ["19 Mar", "Put off from 18 Mar"]
    guyo = add_group(it.librarian, "Guyo")
    it.librarian.send(Server.stays.add(guyo, staying(it.kargi, 20, 20)))
    moving = it.librarian.send(Server.suggestions.for_group(guyo))[0].suggestion
    it.librarian.send(Server.suggestions.accept(guyo, moving))
    expect marked_visits(it.bo) == ["6 Mar", "18 Mar", "Put off from 17 Mar", "20 Mar"]
  })
}
