// What the first screen shows, which depends on who is looking.
import server/backend { Now, User }
import ../share/days { today_at }
import ./access
import ./state { State }
import ./stays { Movements }

pub type Home = whole_plan | own_group(Movements) | no_group

export query screen(user: User, now: Now, db: State) -> Home {
  claim if not access.is_librarian(user)
      and db.contacts.row(user.id) is some(id)
      and db.groups.row(id) is not none {
    succeeds and result is :own_group(shown) and shown.are_true(id, db, user, today_at(now))
  }

  if access.is_librarian(user) { return :whole_plan }
  group_id = db.contacts.get(user.id) else return :no_group
  :own_group(stays.movements(db, user, access.pass(db, user, group_id), today_at(now)))
}
