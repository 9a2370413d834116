import test_tabs { css }
import server/scenarios
import ./account { signed_in }
import ./helpers { add_group, plan_for }
import ./main { play }
import ./people { invited }

test "an admin loads the sample into an empty library, and removes it" with scenarios, test_tabs {
  play(() => {
    tab = signed_in("admin").open_tab("/plan")
    tab.click("Load a sample season")
    expect tab.count(css(".waits li")) == 6 and tab.texts(css(".waits a"))[0] == "Boru camp"
    expect tab.texts(css(".lost")) == ["The stop at Kargi on Sat 20 Mar no longer meets them."]
    tab.click("Remove the sample")
    tab.click("Remove")
    expect tab.is_visible("Load a sample season")
  })
}

test "README.md's example finds who waits longest, and a suggestion cuts that wait"
    with scenarios, test_tabs {
  play(() => {
    tab = signed_in("admin").open_tab("/")
    tab.click("Load a sample season")
    first = css(".waits li:first-child :is(a, strong)")
    expect tab.texts(first) == ["Boru camp", "48+ days"]
    move = "Move the 20 Mar stop at Kargi to Korr on Wed 17 Mar"
    expect tab.texts(css(".notice :is(h2, .offers strong)"))[..2]
      == ["Boru camp has new plans", move]
    tab.click(move)
    expect tab.count(css(".notice")) == 0 and tab.texts(first) == ["Boru camp", "37 days"]
  })
}

test "the sample never replaces or removes a library's own rows" with scenarios {
  play(() => {
    admin = signed_in("admin")
    admin.send(Server.sample.load())
    _ = add_group(admin, "Ours")
    expect admin.send(Server.sample.remove()) fails e and e.kind is :invalid
    expect admin.send(Server.sample.load()) fails e and e.kind is :invalid
    expect plan_for(admin).groups.size == 7
  })
}

test "a librarian who isn't an admin can't load or remove the sample" with scenarios, test_tabs {
  play(() => {
    (lea, _) = invited("lea", :librarian)
    expect not lea.open_tab("/plan").is_visible("Load a sample season")
    expect lea.send(Server.sample.load()) fails e and e.kind is :forbidden
    expect lea.send(Server.sample.remove()) fails e and e.kind is :forbidden
  })
}
