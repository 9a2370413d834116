// Who may see and do what. An export that takes `Staff` is for librarians alone, and gets its rows
// from the functions here that take one too. A group's movements can only be read with a `Pass`.
import calls
import server/backend { Staff, User }
import server/members { Member }
import server/private_rows { Private, Reader }
import ../share/days { Day }
import ../share/itinerary { Itinerary }
import ../share/visits { LostVisit }
import ./roles { Role }
import ./state { CalledOff, Group, Place, SavedNotice, State }

pub fn is_librarian(user: User) -> Bool { user.role >= Role.librarian.rank() }

// The sign-in library has the same rule for the changes to an account that it makes.
pub fn may_change(staff: Staff, member: Member) -> Bool {
  member.role < staff.role
    or (member.role == staff.role and staff.role >= Role.admin.rank() and member.id != staff.id)
}

pub fn place(db: State, _librarian: Staff, id: Str) -> Place {
  db.places.get(id) else fail calls.not_found("That place has been removed.")
}

pub fn group(db: State, _librarian: Staff, id: Str) -> Group {
  db.groups.get(id) else fail calls.not_found("That group has been removed.")
}

// Leave to see and change one group's movements. Only this module can make one.
pub check Pass { reader: Reader }

// A contact gets the same refusal for someone else's group as for one that doesn't exist.
pub fn pass(db: State, user: User, group_id: Text) -> Pass {
  spec is_theirs = user.role >= Role.librarian.rank() or db.contacts.row(user.id) == group_id
  claim succeeds == (is_theirs and db.groups.row(group_id) is not none)
  claim if succeeds { result.reader.owner == group_id }

  may_see = is_librarian(user) or db.contacts.get(user.id) == group_id
  if not (may_see and db.groups.has(group_id)) {
    fail calls.not_found("That group has been removed, or you don't speak for it.")
  }

  Pass { reader: private_rows.read_as(group_id) }
}

// Only the server can make a `Staff`, and only for a librarian or an admin.
pub fn librarians_pass(_librarian: Staff, group_id: Text) -> Pass {
  claim result.reader.owner == group_id

  Pass { reader: private_rows.read_as(group_id) }
}

pub fn Pass.group_id(self) -> Text { @reader.owner }

pub fn Pass.group(self, db: State) -> Group {
  db.groups.get(@group_id()) else fail calls.not_found("That group has been removed.")
}

pub fn Pass.itinerary(self, db: State) -> Itinerary {
  claim result == db.itinerary_of(@reader.owner)

  stored = db.itineraries.get(@group_id()) else return Itinerary {}
  stored.read(@reader) else panic("a rule keeps each itinerary under its owner's id")
}

pub fn Pass.save_itinerary(self, edit db: State, changed: Itinerary) {
  db.itineraries.put(@group_id(), Private(@group_id(), changed))
}

pub fn Pass.notice(self, db: State) -> SavedNotice? {
  claim result == db.notice_of(@reader.owner)

  stored = try db.notices.get(@group_id())
  stored.read(@reader)
}

pub fn Pass.save_notice(self, edit db: State, notice: SavedNotice) {
  db.notices.put(@group_id(), Private(@group_id(), notice))
}

pub fn Pass.called_off(self, db: State) -> List<LostVisit> {
  claim identical(result, db.called_off_for(@reader.owner))

  stored = db.called_off.get(@group_id()) else return []
  stored.read(@reader)?.visits else []
}

pub fn Pass.save_called_off(self, edit db: State, visits: List<LostVisit>) {
  db.called_off.put(@group_id(), Private(@group_id(), CalledOff { visits }))
}

// The day that delays have put off this group's visit from, for the stop that's now on `day`.
pub fn Pass.put_off_from(self, db: State, day: Day) -> Day? {
  claim result == db.put_off_from(@reader.owner, day)

  stop = try db.stops.get(day)
  stored = try stop.put_off_from.get(@group_id())
  stored.read(@reader)
}
