import calls { Seen }
import tasks
import test_tabs { BrowserTab, css }
import server/scenarios { TestClient, becomes_true, kill, start, wait }
import ../share/days { day_and_month, march }
import ./account { signed_in }
import ./helpers {
  add_group, add_stops, change_stay, change_stop, clear_notices, fix_maikona, make_delay, plan_for,
  remove_all_stays, remove_group, remove_stay, remove_stop, running_late, staying, stopping,
  visit_days,
}
import ./main { play }
import ./news { Notice }
import ./notices
import ./people { invited }
import ./seasons { Library, march_library, small_library }
import ./stays { StayDetails }
import ./stops { StopDetails }

test "a librarian accepts a stop that's suggested on a group's screen" with scenarios, test_tabs {
  play(() => {
    it = small_library()
    add_stops(it.librarian, [stopping(it.korr, 1)])
    it.ann.send(Server.stays.add(it.galgallo, staying(it.kargi, 1, 6)))
    it.bo.send(Server.stays.add(it.dida, staying(it.kargi, 4, 4)))
    tab = it.librarian.open_tab("/groups/{it.galgallo}")
    expect tab.texts(css(".offers strong")) == ["Add a stop at Kargi on Thu 4 Mar"]
    expect tab.texts(css(".offers small"))
      == ["Books after 23 days, counting from 9 Feb. Also meets Dida."]
    tab.click("Add a stop at Kargi on Thu 4 Mar")
    expect plan_for(it.librarian).stops.size == 2 and tab.count(css(".offers li")) == 0
  })
}

test "a suggestion is refused once the route or the day has moved on" with scenarios {
  play(() => {
    it = small_library()
    it.ann.send(Server.stays.add(it.galgallo, staying(it.kargi, 1, 6)))
    [offer] = it.librarian.send(Server.suggestions.for_group(it.galgallo)) else never
    if each(true, false) { add_stops(it.librarian, [stopping(it.korr, 3)]) } else { wait(24h) }
    expect it.librarian.send(Server.suggestions.accept(it.galgallo, offer.suggestion)) fails e
      and e.message == "The plan has changed, and that suggestion no longer fits it."
  })
}

test "a stop isn't moved if another group has come to rely on it since the suggestion"
    with scenarios {
  play(() => {
    it = small_library()
    add_stops(it.librarian, [stopping(it.korr, 5)])
    it.ann.send(Server.stays.add(it.galgallo, staying(it.kargi, 5, 5)))
    [offer] = it.librarian.send(Server.suggestions.for_group(it.galgallo)) else never
    it.bo.send(Server.stays.add(it.dida, staying(it.korr, 5, 5)))
    accepting = Server.suggestions.accept(it.galgallo, offer.suggestion)
    expect it.librarian.send(accepting) fails e and e.kind is :invalid
    expect it.ann.send(accepting) fails e and e.kind is :forbidden
  })
}

test "a stop that's moved by a suggestion keeps its note" with scenarios {
  play(() => {
    it = small_library()
    add_stops(it.librarian, [StopDetails { ..stopping(it.korr, 5), note: "Bring atlases" }])
    it.ann.send(Server.stays.add(it.galgallo, staying(it.kargi, 6, 6)))
    [offer] = it.librarian.send(Server.suggestions.for_group(it.galgallo)) else never
    it.librarian.send(Server.suggestions.accept(it.galgallo, offer.suggestion))
    [stop] = plan_for(it.librarian).stops else never
    expect stop.place_id == it.kargi and stop.note == "Bring atlases"
  })
}

test "a suggested stop that's removed and added again isn't moved in place of the first"
    with scenarios {
  play(() => {
    it = small_library()
    it.ann.send(Server.stays.add(it.galgallo, staying(it.korr, 5, 6)))
    it.bo.send(Server.stays.add(it.dida, staying(it.korr, 6, 6)))
    adding = Suggestion { stop: Stop { day: march(5), place_id: it.korr } }
    it.librarian.send(Server.suggestions.accept(it.galgallo, adding))
    moving = it.librarian.send(Server.suggestions.for_group(it.dida))[0].suggestion
    expect moving.replaces?.day == march(5)
    remove_stop(it.librarian, 5)
    it.librarian.send(Server.suggestions.accept(it.galgallo, adding))
    expect it.librarian.send(Server.suggestions.accept(it.dida, moving)) fails e
      and e.message == "The plan has changed, and that suggestion no longer fits it."
  })
}

// The only stop is at Korr, and Galgallo is there from `first` to `last`.
fn one_stop_library(stop_day: Int, first: Int, last: Int) -> Library {
  it = small_library()
  add_stops(it.librarian, [stopping(it.korr, stop_day)])
  it.ann.send(Server.stays.add(it.galgallo, staying(it.korr, first, last)))
  it
}

// Dida is there from 1 March to 29 April.
fn settle_dida_at_korr(it: Library) {
  it.bo.send(Server.stays.add(it.dida, staying(it.korr, 1, 60)))
}

// Suggestions are shown on a group's own screen, and with its notice on the plan.
type Screen = group | plan

fn open_suggestions(it: Library, screen: Screen) -> BrowserTab {
  it.librarian.open_tab(if screen == :group { "/groups/{it.galgallo}" } else { "/plan" })
}

// Returns each suggestion's title, and then its effect. This leaves out a notice that's folded
// away.
fn offered(tab: BrowserTab) -> List<Text> {
  tab.texts(css(":is(section, .urgent > div) > .offers :is(strong, small)"))
}

test "a new stop is suggested, and not a move that puts off another group's books for weeks"
    with scenarios, test_tabs {
  play(() => {
    it = one_stop_library(3, 25, 31)
    settle_dida_at_korr(it)
    tab = open_suggestions(it, each(Screen.group, Screen.plan))
    expect offered(tab) == [
      "Add a stop at Korr on Thu 25 Mar",
      "Books after 44 days, counting from 9 Feb. Also meets Dida.",
    ]

    tab.click("Add a stop at Korr on Thu 25 Mar")
    expect visit_days(it.librarian, it.dida) == [3, 25]
  })
}

test "no move is suggested that shifts a visit by four days or more, later or earlier"
    with scenarios, test_tabs {
  (stop_day, first, last, title) = each(
    (3, 7, 12, "Add a stop at Korr on Sun 7 Mar"),
    (20, 5, 8, "Add a stop at Korr on Fri 5 Mar"),
    (20, 16, 16, "Add a stop at Korr on Tue 16 Mar"),
  )

  play(() => {
    it = one_stop_library(stop_day, first, last)
    settle_dida_at_korr(it)
    expect open_suggestions(it, :group).texts(css(".offers strong")) == [title]
  })
}

test "a stop that meets nobody is moved any number of days" with scenarios, test_tabs {
  play(() => {
    it = one_stop_library(3, 25, 31)
    tab = open_suggestions(it, each(Screen.group, Screen.plan))
    expect offered(tab)[..2]
      == ["Move the 3 Mar stop at Korr to Thu 25 Mar", "Books after 44 days, counting from 9 Feb."]

    tab.click("Move the 3 Mar stop at Korr to Thu 25 Mar")
    expect plan_for(it.librarian).stops.map(stop => stop.day) == [march(25)]
  })
}

// Accepts Galgallo's first suggestion as it was before `change`, which has to be refused.
fn expect_refused_after(it: Library, screen: Screen, change: fn()) {
  [shown] = it.librarian.send(Server.notices.list()) else never
  suggestion = copy shown.offers[0].suggestion
  expect suggestion.replaces is not none
  change()
  (stops_before, notices_before) =
    (plan_for(it.librarian).stops, it.librarian.send(Server.notices.list()))
  expect accept_on(it, screen, shown.notice, suggestion) fails e
    and e.message == "The plan has changed, and that suggestion no longer fits it."
  expect plan_for(it.librarian).stops == stops_before
  expect it.librarian.send(Server.notices.list()) == notices_before
  expect notices_before.any(listed => listed.notice.group_id == it.galgallo)
}

fn accept_on(it: Library, screen: Screen, notice: Notice, suggestion: Suggestion) {
  match screen {
    :group => it.librarian.send(Server.suggestions.accept(it.galgallo, suggestion))
    :plan => it.librarian.send(Server.notices.settle(Seen.of(notice), suggestion))
  }
}

test "a move is refused if it has since come to shift a visit by more than three days"
    with scenarios {
  play(() => {
    it = one_stop_library(3, 25, 31)
    expect_refused_after(it, each(Screen.group, Screen.plan), () => settle_dida_at_korr(it))
  })
}

test "a move is refused if it has since come to put off the very group that it's for"
    with scenarios {
  play(() => {
    it = one_stop_library(3, 25, 31)
    expect_refused_after(it, :group, () => {
      it.ann.send(Server.stays.add(it.galgallo, staying(it.korr, 2, 4)))
    })
  })
}

test "a move says whose visit it puts off, and still comes before a new stop that meets them too"
    with scenarios, test_tabs {
  play(() => {
    it = one_stop_library(3, 6, 12)
    settle_dida_at_korr(it)
    tab = open_suggestions(it, each(Screen.group, Screen.plan))
    expect offered(tab) == [
      "Move the 3 Mar stop at Korr to Sat 6 Mar",
      "Books after 25 days, counting from 9 Feb. Dida's visit moves from 3 Mar to 6 Mar.",
      "Add a stop at Korr on Sat 6 Mar",
      "Books after 25 days, counting from 9 Feb. Also meets Dida.",
    ]

    tab.click("Move the 3 Mar stop at Korr to Sat 6 Mar")
    expect visit_days(it.librarian, it.dida) == [6] and visit_days(it.librarian, it.galgallo) == [6]
  })
}

test "a move says whose visit it brings forward" with scenarios, test_tabs {
  play(() => {
    it = one_stop_library(20, 17, 17)
    settle_dida_at_korr(it)
    expect offered(open_suggestions(it, each(Screen.group, Screen.plan))) == [
      "Move the 20 Mar stop at Korr to Wed 17 Mar",
      "Books after 36 days, counting from 9 Feb. Dida's visit moves from 20 Mar to 17 Mar.",
      "Add a stop at Korr on Wed 17 Mar",
      "Books after 36 days, counting from 9 Feb. Also meets Dida.",
    ]
  })
}

test "a move names each group that it shifts, apart from those that gain a visit"
    with scenarios, test_tabs {
  play(() => {
    it = one_stop_library(3, 6, 12)
    settle_dida_at_korr(it)
    for (name, first) in [("Guyo", 4), ("Boru", 3)] {
      it.librarian.send(Server.stays.add(add_group(it.librarian, name), staying(it.korr, first, 9)))
    }

    expect open_suggestions(it, :group).texts(css(".offers small")) == [
      "Books after 25 days, counting from 9 Feb. Boru's visit moves from 3 Mar to 6 Mar. Dida's visit moves from 3 Mar to 6 Mar. Also meets Guyo.",
      "Books after 25 days, counting from 9 Feb. Also meets Boru and Dida and Guyo.",
    ]
  })
}

test "a move is refused if it has since come to shift a visit that it didn't name" with scenarios {
  play(() => {
    it = one_stop_library(3, 6, 12)
    expect_refused_after(it, each(Screen.group, Screen.plan), () => settle_dida_at_korr(it))
  })
}

test "a suggestion is still accepted if its group has since gained a visit near it" with scenarios {
  play(() => {
    it = one_stop_library(1, 6, 12)
    [offer] = it.librarian.send(Server.suggestions.for_group(it.galgallo)) else never
    expect offer.suggestion.stop.day == march(6)
    add_stops(it.librarian, [stopping(it.korr, 7)])
    [listed] = it.librarian.send(Server.notices.list()) else never
    accept_on(it, each(Screen.group, Screen.plan), listed.notice, offer.suggestion)
    expect visit_days(it.librarian, it.galgallo) == [6, 7]
  })
}

test "a move is still accepted if a group that it named has since left" with scenarios {
  play(() => {
    it = one_stop_library(3, 6, 12)
    settle_dida_at_korr(it)
    [move, _] = it.librarian.send(Server.suggestions.for_group(it.galgallo)) else never
    remove_stay(it.bo, it.dida)
    it.librarian.send(Server.suggestions.accept(it.galgallo, move.suggestion))
    expect plan_for(it.librarian).stops.map(stop => stop.day) == [march(6)]
  })
}

fn put_dida_at_korr_on(it: Library, days: [Int]) {
  remove_all_stays(it.bo, it.dida)
  for day in days {
    it.bo.send(Server.stays.add(it.dida, staying(it.korr, day, day)))
  }
}

// Dida is there on neither day, on one or on both, and may change that before the page has heard.
test "a press does nothing to another group's visit that the page hadn't said"
    with scenarios, test_tabs {
  set_time_limit(5m)
  (stop_day, wanted_day) = (8, each(5, 10, 12))
  choices: List<List<Int>> = [[], [stop_day], [wanted_day], [stop_day, wanted_day]]
  (when_shown, when_pressed) = (each(0..4), each(0..4))
  play(() => {
    it = one_stop_library(stop_day, wanted_day, wanted_day)
    put_dida_at_korr_on(it, choices[when_shown])
    tab = open_suggestions(it, :group)
    [title, effect, ..] = offered(tab) else never
    tab.set_network(:offline)
    put_dida_at_korr_on(it, choices[when_pressed])
    before = visit_days(it.librarian, it.dida)
    tab.click(title)
    tab.set_network(:ok)
    wait(20s)
    after = visit_days(it.librarian, it.dida)

    for was in before.filter(day => not after.has(day)) {
      expect after == [wanted_day] and (wanted_day - was).abs() <= 3
      (from, to) = (day_and_month(march(was)), day_and_month(march(wanted_day)))
      expect effect.contains("Dida's visit moves from {from} to {to}.")
    }

    if when_pressed == when_shown {
      expect visit_days(it.librarian, it.galgallo) == [wanted_day]
      expect effect.contains("Also meets Dida.") == (after.size > before.size)
      expect effect.contains("Dida's visit moves")
        == (after.size == before.size and after != before)
    }
  })
}

test "of two moves of one stop that librarians accept at once, just one is saved" with scenarios {
  play(() => {
    it = one_stop_library(10, 20, 20)
    it.bo.send(Server.stays.add(it.dida, staying(it.kargi, 5, 5)))
    (librarians, group_ids) = ([it.librarian, invited("lea", :librarian).0], [it.galgallo, it.dida])
    shown = group_ids.map(id => it.librarian.send(Server.suggestions.for_group(id))[0].suggestion)
    expect shown.all(suggestion => suggestion.replaces?.day == march(10))
    statuses = tasks.map_index(2, i => {
      librarians[i].post_call(Server.suggestions.accept(group_ids[i], shown[i])).status()
    })

    expect statuses.sorted() == [200, 400]
    kill()
    start([])
    saved = shown[statuses.find(200) else never]
    expect plan_for(it.librarian).stops
      == [Stop { ..saved.stop, id: saved.replaces?.id else never }]
  })
}

// They left Korr on 25 February, and on 1 March they have the last of five days to go to Maikona.
test "a stop that the camels are on their way to isn't moved to where they can't get in time"
    with scenarios, test_tabs {
  play(() => {
    it = one_stop_library(-4, 2, 20)
    add_stops(it.librarian, [stopping(it.maikona, 2)])
    expect open_suggestions(it, :group).texts(css(".offers strong"))
      == ["Move the 2 Mar stop at Maikona to Korr on Fri 5 Mar", "Add a stop at Korr on Mon 8 Mar"]
  })
}

// To be at Maikona on 5 March they're a day out of Korr on the 1st, and two days out on the 2nd.
test "a move is refused once the camels have gone too far the other way" with scenarios {
  play(() => {
    it = one_stop_library(-4, 3, 3)
    add_stops(it.librarian, [stopping(it.maikona, 5)])
    expect_refused_after(it, each(Screen.group, Screen.plan), () => wait(24h))
  })
}

// ## After a delay

test "a delay's notice doesn't suggest the days that were lost" with scenarios, test_tabs {
  play(() => {
    it = march_library()
    make_delay(it, running_late(it, it.korr, 3, 3))
    kill()
    start([])
    tab = it.librarian.open_tab(if each(true, false) { "/plan" } else { "/groups/{it.dida}" })
    expect tab.texts(css(".offers strong")) == ["Add a stop at Kargi on Sun 21 Mar"]
  })
}

test "the lost days can't be used until the late stop's day or place is changed by hand"
    with scenarios {
  play(() => {
    it = march_library()
    make_delay(it, running_late(it, it.korr, 3, 3))
    late = copy plan_for(it.librarian).stops[1]
    [listed] = it.librarian.send(Server.notices.list()) else never
    adding = Suggestion { stop: Stop { day: march(2), place_id: it.kargi } }
    expect it.librarian.send(Server.notices.settle(Seen.of(listed.notice), adding)) fails e
      and e.kind is :invalid

    // With Galgallo gone, nothing else is in the way of moving the late stop.
    remove_stay(it.ann, it.galgallo)
    moving = Suggestion { stop: Stop { day: march(7), place_id: it.kargi }, replaces: late }
    expect it.librarian.send(Server.suggestions.accept(it.dida, moving)) fails e
      and e.kind is :invalid

    noted = StopDetails { ..stopping(it.korr, 6), note: "Lame camel" }
    change_stop(it, stopping(it.korr, 6), noted)
    expect it.librarian.send(Server.suggestions.accept(it.dida, adding)) fails e
      and e.kind is :invalid
    change_stop(
      it,
      noted,
      if each(true, false) { stopping(it.korr, 5) } else { stopping(it.kargi, 6) },
    )
    it.librarian.send(Server.suggestions.accept(it.dida, adding))
  })
}

test "a stop is still late after another delay has moved it" with scenarios {
  play(() => {
    it = march_library()
    make_delay(it, running_late(it, it.kargi, 6, 1))
    make_delay(it, running_late(it, it.korr, 3, 3))
    expect plan_for(it.librarian).stops.filter(stop => stop.is_late).map(stop => stop.day)
      == [march(6), march(9)]
  })
}

// ## The day on a called-off line

fn add_elema(it: Library, stay: StayDetails) -> Text {
  elema = add_group(it.librarian, "Elema", waiting_since: march(-8))
  it.librarian.send(Server.stays.add(elema, stay))
  elema
}

// This closes the tab, since an open one makes the days slow to pass.
fn titles_in(tab: BrowserTab, part: Str) -> List<Text> {
  titles = tab.texts(css("{part} .offers strong"))
  tab.close()
  titles
}

fn titles_on_page(librarian: TestClient, group_id: Str) -> List<Text> {
  titles_in(librarian.open_tab("/groups/{group_id}"), "main")
}

fn titles_on_notice(librarian: TestClient, group_id: Str) -> List<Text> {
  titles_in(librarian.open_tab("/plan"), ".notice:has(h2 a[href='/groups/{group_id}'])")
}

fn days_given_to(contact: TestClient, group_id: Str) -> List<Int> {
  contact.send(Server.stays.of_group(group_id)).called_off
    .filter_map(line => line.next_stop.map(day => day - march(0)))
}

test "the stop that a called-off line gives isn't offered to another group"
    with scenarios, test_tabs {
  play(() => {
    it = march_library()
    make_delay(it, running_late(it, it.korr, 3, 3))
    elema = add_elema(it, staying(it.maikona, 10, 12))
    expect titles_on_page(it.librarian, elema).is_empty()
    expect titles_on_notice(it.librarian, elema).is_empty()
    expect days_given_to(it.bo, it.dida) == [9]
  })
}

test "a move is refused once a called-off line gives its stop's day, until that line has gone"
    with scenarios, test_tabs {
  (moving, adding) =
    ("Move the 17 Mar stop at Kargi to Fri 19 Mar", "Add a stop at Kargi on Fri 19 Mar")
  play(() => {
    it = march_library()
    fix_maikona(it)
    elema = add_elema(it, staying(it.kargi, 19, 19))
    expect titles_on_page(it.librarian, elema) == [moving, adding]
    expect titles_on_notice(it.librarian, elema) == [moving, adding]
    tab = it.librarian.open_tab(if each(true, false) { "/plan" } else { "/groups/{elema}" })
    tab.set_network(:offline)
    make_delay(it, running_late(it, it.korr, 3, 3))
    expect days_given_to(it.bo, it.dida) == [17]
    before = (plan_for(it.librarian), it.librarian.send(Server.notices.list()))

    tab.click(moving)
    tab.set_network(:ok)
    expect becomes_true(20s, () => {
      tab.has_text(css("body"), "The plan has changed, and that suggestion no longer fits it.")
    })

    tab.close()
    expect (plan_for(it.librarian), it.librarian.send(Server.notices.list())) == before
    expect titles_on_page(it.librarian, elema) == [adding]
    expect titles_on_notice(it.librarian, elema) == [adding]
    wait(24h * 12)
    expect titles_on_page(signed_in("admin"), elema) == [adding]
    wait(24h)
    expect titles_on_page(signed_in("admin"), elema) == [moving, adding]
  })
}

// Kargi on the 17th is put off to the 26th, the day after Dida leaves.
test "a stop that a line gives isn't moved for that line's own group, except by hand or by a delay"
    with scenarios, test_tabs {
  play(() => {
    it = march_library()
    make_delay(it, running_late(it, it.maikona, 12, 10))
    it.bo.send(Server.stays.add(it.dida, staying(it.kargi, 28, 28)))
    expect days_given_to(it.bo, it.dida) == [26]
    expect titles_on_page(it.librarian, it.dida) == ["Add a stop at Kargi on Sun 28 Mar"]
    if each(true, false) {
      change_stop(it, stopping(it.kargi, 26), stopping(it.kargi, 27))
    } else {
      make_delay(it, running_late(it, it.kargi, 26, 1))
    }

    expect days_given_to(it.bo, it.dida) == [27]
  })
}

// Kargi on the 17th is put off to 2 April, eight days after Dida leaves.
test "a stop is held by the day that a contact reads, and not by the one that a librarian does"
    with scenarios, test_tabs {
  play(() => {
    it = march_library()
    make_delay(it, running_late(it, it.maikona, 12, 17))
    elema = add_elema(it, staying(it.kargi, 34, 34))
    (moving, adding) =
      ("Move the 2 Apr stop at Kargi to Sat 3 Apr", "Add a stop at Kargi on Sat 3 Apr")
    expect days_given_to(it.librarian, it.dida) == [33] and days_given_to(it.bo, it.dida).is_empty()
    expect titles_on_page(it.librarian, elema) == [moving, adding]
    it.bo.send(Server.stays.add(it.dida, staying(it.kargi, 26, 26)))
    expect titles_on_page(it.librarian, elema) == [adding]
  })
}

test "a line holds its stop though its group has no contact, until the group is removed"
    with scenarios, test_tabs {
  play(() => {
    it = march_library()
    make_delay(it, running_late(it, it.korr, 3, 3))
    elema = add_elema(it, staying(it.maikona, 10, 12))
    bo = it.librarian.send(Server.people.list()).first_where(person => person.group_id == it.dida)
    it.librarian.send(Server.people.set_group(bo?.id else never, none))
    expect titles_on_page(it.librarian, elema).is_empty()
    remove_group(it.librarian, it.dida)
    expect titles_on_page(it.librarian, elema)
      == ["Move the 9 Mar stop at Kargi to Maikona on Fri 12 Mar"]
  })
}

test "a stop can be suggested before the one that a line gives, and the line then gives its day"
    with scenarios, test_tabs {
  play(() => {
    it = march_library()
    fix_maikona(it)
    make_delay(it, running_late(it, it.korr, 3, 3))
    expect days_given_to(it.bo, it.dida) == [17]
    elema = add_elema(it, staying(it.kargi, 16, 16))
    tab = it.librarian.open_tab("/groups/{elema}")
    expect offered(tab) == [
      "Add a stop at Kargi on Tue 16 Mar",
      "Books after 24 days, counting from 20 Feb. Also meets Dida.",
    ]

    tab.click("Add a stop at Kargi on Tue 16 Mar")
    expect days_given_to(it.bo, it.dida) == [16]
  })
}

// ## A group's page and its notice

test "a group's page has only the three best offers, in order" with scenarios, test_tabs {
  play(() => {
    it = march_library()
    elema = add_elema(it, staying(it.kargi, 19, 20))
    for stay in [staying(it.korr, 22, 24), staying(it.maikona, 26, 28)] {
      it.librarian.send(Server.stays.add(elema, stay))
    }

    expect titles_on_page(it.librarian, elema) == [
      "Move the 17 Mar stop at Kargi to Fri 19 Mar",
      "Add a stop at Kargi on Fri 19 Mar",
      "Add a stop at Korr on Mon 22 Mar",
    ]
  })
}

test "a group's page offers to make up a lost visit, until its notice is cleared"
    with scenarios, test_tabs {
  play(() => {
    it = march_library()
    add_stops(it.librarian, [stopping(it.korr, 60)])
    it.bo.send(Server.stays.add(it.dida, staying(it.maikona, 9, 11)))
    clear_notices(it)
    change_stay(it.bo, it.dida, staying(it.kargi, 1, 5))
    making_up: List<Text> = [
      "Move the 6 Mar stop at Kargi to Maikona on Tue 9 Mar",
      "Add a stop at Maikona on Wed 10 Mar",
    ]

    expect titles_on_notice(it.librarian, it.dida) == making_up
    expect titles_on_page(it.librarian, it.dida) == making_up
    clear_notices(it)
    expect titles_on_page(it.librarian, it.dida) == [
      "Move the 29 Apr stop at Korr to Kargi on Thu 25 Mar",
      "Add a stop at Kargi on Thu 25 Mar",
    ]
  })
}

type Fate = kept | missed | called_off
type FewWeeks = Int where 0 <= it <= 2

// Each of three visits is kept, lost by the group's own change, or called off by a delay.
test "a group's page offers just what its notice does, whichever visits are lost and however" (
  fates: (Fate, Fate, Fate),
  weeks_later: FewWeeks,
) with scenarios {
  set_time_limit(5m)
  play(() => {
    it = small_library()
    add_stops(it.librarian, [5, 15, 25, 35, 45, 55, 120].map(day => stopping(it.korr, day)))
    for day in [5, 15, 25, 35, 45, 55, 90] {
      it.ann.send(Server.stays.add(it.galgallo, staying(it.korr, day - 5, day)))
    }

    for (day, fate) in [(5, fates.0), (25, fates.1), (45, fates.2)] {
      shorter = staying(it.korr, day - 5, day - 1)
      match fate {
        :kept => {}
        :missed => change_stay(it.ann, it.galgallo, shorter, position: day / 10)
        :called_off => make_delay(it, running_late(it, it.korr, day, 1))
      }
    }

    wait(24h * 7 * weeks_later)
    librarian = signed_in("admin")
    [listed] = librarian.send(Server.notices.list()) else never
    expect librarian.send(Server.suggestions.for_group(it.galgallo)) == listed.offers
  })
}
