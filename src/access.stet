// Who may see and do what. An export that takes `Staff` is for librarians alone, and gets its rows
// from the functions here that take one too.
import calls
import server/backend { Staff }
import ./state { Group, Place, State }

pub fn place(db: State, _librarian: Staff, id: Str) -> Place {
  db.places.get(id) else fail calls.not_found("That place has been removed.")
}

pub fn group(db: State, _librarian: Staff, id: Str) -> Group {
  db.groups.get(id) else fail calls.not_found("That group has been removed.")
}
