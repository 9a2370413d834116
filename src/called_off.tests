import calls { Seen }
import test_tabs { css }
import server/scenarios { becomes_true, kill, start, wait }
import ../share/atlas { Walk }
import ./account { signed_in }
import ./helpers {
  add_stops, called_off_lines, change_stay, clear_notices, fix_maikona, group_named, make_delay,
  remove_all_stays, remove_place, remove_stay, remove_stop, running_late, staying, stopping,
}
import ./main { play }
import ./notices
import ./people { invited }
import ./seasons { march_library }
import ./stays
import ./walks

// Dida's line for the visit that it loses when Korr is late.
fn kargi_line(new_day: Str) -> Text {
  "The visit at Kargi on 6 Mar is called off. The library will be there on {new_day}."
}

test "a group's page says that a visit is called off, and when we'll come, through the seventh day after"
    with scenarios, test_tabs {
  play(() => {
    it = march_library()
    make_delay(it, running_late(it, it.korr, 3, 3))
    clear_notices(it)
    kill()
    start([])
    today = each(1, 9, 10, 13, 14)
    wait(24h * (today - 1))
    expected: List<Text> = match today {
      1 | 9 => ["The visit at Kargi on 6 Mar is called off. The library will be there on 9 Mar."]
      10 | 13 => [kargi_line("17 Mar")]
      else => []
    }

    expect called_off_lines(signed_in("bo")) == expected
    expect called_off_lines(signed_in("admin"), "/groups/{it.dida}") == expected
    expect called_off_lines(signed_in("ann")).is_empty()
  })
}

test "each lost visit is called off, unless a stop meets the group on its day"
    with scenarios, test_tabs {
  play(() => {
    it = march_library()
    make_delay(it, running_late(it, it.kargi, 17, 9))
    make_delay(it, running_late(it, it.kargi, 6, 2))
    both: List<Text> = [
      kargi_line("8 Mar"),
      "The visit at Kargi on 17 Mar is called off. The library will be there on 26 Mar.",
    ]
    expect called_off_lines(it.bo) == both
    add_stops(it.librarian, [stopping(it.kargi, 17)])
    expect called_off_lines(it.bo) == both[..1]
    make_delay(it, running_late(it, it.kargi, 17, 9))
    expect called_off_lines(it.bo) == both
    expect it.librarian.send(Server.notices.list())[0].notice.called_off.size == 2
  })
}

test "a called-off line fits on a phone, clear of the camel" with scenarios, test_tabs {
  set_time_limit(2m)
  play(() => {
    it = march_library()
    make_delay(it, running_late(it, it.korr, 3, 3))
    for tab in [it.bo.open_tab("/"), it.librarian.open_tab("/groups/{it.dida}")] {
      tab.resize(320, 700)
      (line, camel) =
        (tab.bounding_box(css(".called-off")), tab.bounding_box(css(".next-visit .camel")))
      expect line.x >= 0.0 and line.x + line.width <= camel.x and camel.x + camel.width <= 320.0
      expect not tab.overflows_horizontally(css(".called-off"))
    }
  })
}

test "a called-off line follows a further delay" with scenarios, test_tabs {
  play(() => {
    it = march_library()
    make_delay(it, running_late(it, it.korr, 3, 3))
    tab = it.bo.open_tab("/")
    make_delay(it, running_late(it, it.korr, 6, 1))
    expect becomes_true(15s, () => tab.texts(css(".called-off")) == [kargi_line("10 Mar")])
  })
}

test "a called-off line keeps its day once the group stays on for it" with scenarios, test_tabs {
  play(() => {
    it = march_library()
    make_delay(it, running_late(it, it.korr, 3, 3))
    expect it.bo.open_tab("/").texts(css(".near-miss")) == [
      "The library will be at Kargi on Tue 9 Mar, which is just outside the group's dates there.",
    ]

    change_stay(it.bo, it.dida, staying(it.kargi, 1, 9))
    expect it.bo.open_tab("/").texts(css(".next-visit :is(h2, .put-off, .called-off)"))
      == ["Tuesday 9 March, at Kargi", "Put off from 6 Mar", kargi_line("9 Mar")]
  })
}

test "a dropped stop's line gives the next stop at its place" with scenarios, test_tabs {
  play(() => {
    it = march_library()
    fix_maikona(it)
    make_delay(it, running_late(it, it.korr, 3, 3))
    expect called_off_lines(it.bo) == [kargi_line("17 Mar")]
  })
}

test "a past visit's line can give today" with scenarios, test_tabs {
  play(() => {
    it = march_library()
    boru = group_named(it.librarian, "Boru")
    make_delay(it, running_late(it, it.kargi, -1, 2))
    expect called_off_lines(invited("cy", group_id: boru).0)
      == ["The visit at Kargi on 27 Feb is called off. The library will be there on 1 Mar."]
  })
}

test "a called-off line has no day while the plan has no later stop at its place"
    with scenarios, test_tabs {
  play(() => {
    it = march_library()
    make_delay(it, running_late(it, it.korr, 3, 7))
    line = "The visit at Korr on 3 Mar is called off."
    expect called_off_lines(it.ann) == ["{line} The library will be there on 10 Mar."]
    expect called_off_lines(it.bo) == [kargi_line("13 Mar")]
    remove_stop(it.librarian, 10)
    expect called_off_lines(it.ann) == [line]
    add_stops(it.librarian, [stopping(it.korr, 2)])
    expect called_off_lines(it.ann) == [line]
    add_stops(it.librarian, [stopping(it.korr, 8)])
    expect called_off_lines(it.ann) == ["{line} The library will be there on 8 Mar."]
  })
}

test "only a librarian is given a day that's over a week from the group's dates"
    with scenarios, test_tabs {
  play(() => {
    it = march_library()
    page = "/groups/{it.dida}"
    line = "The visit at Kargi on 17 Mar is called off."
    make_delay(it, running_late(it, it.kargi, 17, 15))
    expect called_off_lines(it.bo) == ["{line} The library will be there on 1 Apr."]
    make_delay(it, running_late(it, it.kargi, 32, 1))
    expect called_off_lines(it.bo) == [line]
    expect called_off_lines(it.librarian, page) == ["{line} The library will be there on 2 Apr."]

    // If the hidden stop kept this one from the line, the contact could tell that it's there.
    it.bo.send(Server.stays.add(it.dida, staying(it.kargi, 50, 55)))
    add_stops(it.librarian, [stopping(it.kargi, 43)])
    expect called_off_lines(it.bo) == ["{line} The library will be there on 12 Apr."]
    expect called_off_lines(it.librarian, page) == ["{line} The library will be there on 2 Apr."]
  })
}

test "a contact who takes back their dates at a place still reads that its visit is called off"
    with scenarios, test_tabs {
  play(() => {
    it = march_library()
    make_delay(it, running_late(it, it.korr, 3, 3))
    remove_all_stays(it.bo, it.dida)
    expect called_off_lines(it.bo) == ["The visit at Kargi on 6 Mar is called off."]
    expect called_off_lines(it.librarian, "/groups/{it.dida}") == [kargi_line("9 Mar")]
  })
}

test "a called-off visit is still told of once its place has been removed"
    with scenarios, test_tabs {
  play(() => {
    it = march_library()
    make_delay(it, running_late(it, it.korr, 3, 7))
    remove_stay(it.ann, it.galgallo)
    remove_stop(it.librarian, 10)
    it.librarian.send(Server.walks.remove(Seen.of(Walk { from: it.korr, to: it.kargi, days: 2 })))
    remove_place(it.librarian, "Korr")
    expect called_off_lines(it.ann) == ["The visit at a removed place on 3 Mar is called off."]
    on_notice = css(".notice:has(h2 a[href='/groups/{it.galgallo}']) .lost")
    expect it.librarian.open_tab("/plan").texts(on_notice)
      == ["Our delay called off their visit at a removed place on Wed 3 Mar."]
  })
}
