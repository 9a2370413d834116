import test_tabs { css }
import server/scenarios { TestClient, anonymous, checkpoint }
import ./account { mailed_code, signed_in }
import ./helpers { add_group }
import ./main { play }
import ./people
import ./reset
import ./roles { Role }
import ./stays

// Returns someone whom the admin has invited, and their account's id.
pub fn invited(name: Str, role: Role = :contact, group_id: Text? = none) -> (TestClient, Text) {
  (admin, since) = (signed_in("admin"), checkpoint())
  admin.send(Server.people.invite(name, "{name}@example.com", role, group_id))
  anonymous().send(Server.reset.set_password(mailed_code(name, since), "a-password"))
  (signed_in(name), id_of(admin, name))
}

fn id_of(staff: TestClient, name: Str) -> Text {
  everyone = staff.send(Server.people.list())
  copy (everyone.first_where(it => it.email == "{name}@example.com") else panic("not listed")).id
}

test "an admin invites a librarian, demotes them, and disables them" with scenarios, test_tabs {
  play(() => {
    (office, since) = (signed_in("admin").open_tab("/"), checkpoint())
    office.click("People")
    office.click("Invite someone")
    office.type("Their name", "ann")
    office.type("Their email", "ann@example.com")
    office.type("Their role", "librarian")
    office.click("Invite")
    anonymous().send(Server.reset.set_password(mailed_code("ann", since), "a-password"))

    ann = signed_in("ann")
    expect ann.send(Server.people.list()).size == 2
    office.click("Change ann@example.com")
    office.click("Make contact")
    expect ann.send(Server.people.list()) fails e and e.kind is :forbidden
    office.click("Change ann@example.com")
    office.click("Disable")
    expect ann.send(Server.people.list()) fails e and e.kind is :signed_out
  })
}

test "a librarian can't give a role, or change their equals or an admin" with scenarios {
  play(() => {
    ((ann, _), _) = (invited("ann", :librarian), invited("bo", :librarian))
    inviting = Server.people.invite("cy", "cy@example.com", :librarian)
    expect ann.send(inviting) fails e and e.kind is :forbidden
    for person in ann.send(Server.people.list()) {
      expect ann.send(Server.people.set_disabled(person.id, true)) fails e and e.kind is :forbidden
    }
  })
}

test "an admin can disable another, even the first, but not themselves" with scenarios {
  play(() => {
    ((ann, ann_id), first) = (invited("ann", :admin), signed_in("admin"))
    ann.send(Server.people.set_disabled(id_of(ann, "admin"), true))
    expect first.send(Server.people.list()) fails e and e.kind is :signed_out
    expect ann.send(Server.people.set_disabled(ann_id, true)) fails e and e.kind is :forbidden
  })
}

test "a librarian invites a group's contact, and later moves them to another group"
    with scenarios, test_tabs {
  play(() => {
    (librarian, _) = invited("lea", :librarian)
    _ = (add_group(librarian, "Galgallo"), add_group(librarian, "Dida"))
    office = librarian.open_tab("/people")
    office.click("Invite someone")
    office.type("Their name", "ann")
    office.type("Their email", "ann@example.com")
    office.type("Their group", "Galgallo")
    office.click("Invite")
    expect office.has_text(css("tbody"), "Galgallo")

    office.click("Change ann@example.com")
    office.click("Choose their group")
    office.click("Dida")
    expect office.has_text(css("tbody"), "Dida") and not office.has_text(css("tbody"), "Galgallo")
  })
}

test "a librarian can't put themselves on a group, to keep it after they're demoted"
    with scenarios {
  play(() => {
    (admin, (lea, lea_id)) = (signed_in("admin"), invited("lea", :librarian))
    dida = add_group(admin, "Dida")
    expect lea.send(Server.people.set_group(lea_id, dida)) fails e and e.kind is :forbidden
    admin.send(Server.people.set_role(lea_id, :contact))
    expect lea.send(Server.stays.of_group(dida)) fails e and e.kind is :not_found
  })
}

type AccountChange = set_group | set_disabled | invite_again | withdraw

test "an account is changed only by someone above it, or by another admin, as the list says"
    with scenarios {
  set_time_limit(5m)
  (role, change) = (each(Role.librarian, Role.admin), AccountChange.all[each(0..4)])
  play(() => {
    (admin, (lea, lea_id)) = (signed_in("admin"), invited("lea", role))
    dida = add_group(admin, "Dida")
    for other in Role.all {
      admin.send(Server.people.invite(other.name, "new-{other.name}@example.com", other))
    }

    for person in lea.send(Server.people.list()) {
      if change is :invite_again | :withdraw and not person.is_invited { continue }
      reply = match change {
        :set_group => lea.post_call(Server.people.set_group(person.id, dida))
        :set_disabled => lea.post_call(Server.people.set_disabled(person.id, true))
        :invite_again => lea.post_call(Server.people.invite("Ann", person.email, :contact, dida))
        :withdraw => lea.post_call(Server.people.withdraw(person.id))
      }

      is_allowed = person.role is :contact or (role is :admin and person.id != lea_id)
      expect person.may_change == is_allowed
      expect reply.status() == if is_allowed { 200 } else { 403 }
    }
  })
}
