// The herding groups that the library serves, which a librarian keeps.
import calls { Edit, Seen }
import time { Date }
import unicode
import server/backend { Now, Staff, Tx }
import ../share/days { date_of, today_at }
import ../share/visits
import ./access
import ./account
import ./state { Name, Note, State }
import ./stops

pub data GroupDetails { name: Name, note: Note = "", waiting_since: Date }
pub data Group { key id: Text, details: GroupDetails }

pub data ListedGroup { group: Group, contacts: List<Text> }

fn shown(id: Str, saved: state.Group) -> Group {
  waiting_since = date_of(saved.waiting_since)
  Group { id, details: GroupDetails { name: saved.name, note: saved.note, waiting_since } }
}

export query list(librarian: Staff, db: State) -> List<ListedGroup> {
  db.groups.all_by(it => it.name).keys().map(id => listed(db, librarian, id))
}

export query one(librarian: Staff, db: State, id: Text) -> ListedGroup { listed(db, librarian, id) }

fn listed(db: State, librarian: Staff, id: Str) -> ListedGroup {
  ListedGroup {
    group: shown(id, access.group(db, librarian, id)),
    contacts: db.contacts_of(id).map(contact_id => account.name_of(db, contact_id)),
  }
}

export mutation add(_librarian: Staff, edit db: State, edit tx: Tx, details: GroupDetails) -> Text {
  id = tx.new_id()
  save(edit db, tx.now, id, details)
  id
}

export mutation update(
  librarian: Staff,
  now: Now,
  edit db: State,
  id: Text,
  change: Edit<GroupDetails>,
) -> GroupDetails {
  details = change.over(shown(id, access.group(db, librarian, id)).details)
  save(edit db, now, id, details)
  details
}

export mutation remove(librarian: Staff, now: Now, edit db: State, seen: Seen<Group>) {
  id = seen.value.id
  seen.check_unchanged(shown(id, access.group(db, librarian, id)))
  erase(edit db, id)
  stops.forget_group(edit db, id, today_at(now))
}

// The group's contacts keep their accounts.
pub fn erase(edit db: State, id: Str) {
  for contact_id in db.contacts_of(id) { db.contacts.remove(contact_id) }
  db.itineraries.remove(id)
  db.notices.remove(id)
  db.called_off.remove(id)
  db.groups.remove(id)
}

fn save(edit db: State, now: Moment, id: Str, details: GroupDetails) {
  (name, waiting_since) = (details.name, details.waiting_since.day_number())
  if db.groups.find(it => it.name, unicode.name_key(name)) is some((other_id, _))
      and other_id != id {
    fail calls.invalid("There's already a group with that name.", field: "name")
  }

  if waiting_since > today_at(now) {
    fail calls.invalid("Choose today or an earlier day.", field: "waiting_since")
  }

  saved = db.groups.get(id)?.waiting_since
  if visits.too_early(waiting_since, saved, today_at(now)) is some(problem) {
    fail calls.invalid(problem, field: "waiting_since")
  }

  db.groups.put(id, state.Group { name, note: details.note, waiting_since })
}
