// Proves that no reply to a contact gives away another group's movements. Nothing calls this code.
//
// Each function makes one call on two States, which may differ in anything that's hidden from the
// caller, and claims that the replies or the refusals are the same. Add each new export that a
// contact may call.
import calls { Edit, Seen }
import server/backend { Now, Tx, User }
import ../share/days { Day, today_at }
import ../share/itinerary { Stay }
import ./account
import ./home
import ./places
import ./roles { Role }
import ./sightings
import ./state { State }
import ./stays { StayDetails }

// This has all that a contact may learn. It leaves out every other group with its movements and
// contacts, what delays have done to their visits, the notices, the walks, the notes on groups and
// stops, and each stop that's away from their own group's stays.
spec fn look_the_same(one: State, other: State, user: User) -> Bool {
  user.role < Role.librarian.rank()
    and identical(one.places, other.places)
    and one.names.row(user.id) == other.names.row(user.id)
    and one.contacts.row(user.id) == other.contacts.row(user.id)
    and if one.contacts.row(user.id) is some(id) {
      one.groups.row(id)?.name == other.groups.row(id)?.name
        and one.groups.row(id)?.waiting_since == other.groups.row(id)?.waiting_since
        and identical(one.itinerary_of(id), other.itinerary_of(id))
        and identical(one.called_off_for(id), other.called_off_for(id))
        and every day: Day {
          stop_near(one, id, day) == stop_near(other, id, day)
            and if stop_near(one, id, day) is not none {
              one.put_off_from(id, day) == other.put_off_from(id, day)
            }
        }
    }
}

// Where the library stops on this day, if the group is at that place within a week of it.
spec fn stop_near(db: State, group_id: Text, day: Day) -> Text? {
  stop = try db.stops.row(day)
  is_near = any stay in db.itinerary_of(group_id).stays {
    stay.place_id == stop.place_id and stay.first_day - 7 <= day <= stay.last_day + 7
  }

  if is_near { stop.place_id } else { none }
}

type Outcome<T, E> = replied(T) | refused(E)

fn outcome<T, E>(call: fn() -> T fails E) -> Outcome<T, E> {
  :replied(call() catch refusal { return :refused(refusal) })
}

pub fn me_tells_nothing(one: State, other: State, user: User) -> ProofOnly<Bool> fails nothing {
  claim result

  (first, second) = (outcome(() => account.me(user, one)), outcome(() => account.me(user, other)))
  proof_only(if look_the_same(one, other, user) { identical(first, second) })
}

pub fn home_tells_nothing(one: State, other: State, user: User, now: Now) -> ProofOnly<Bool>
    fails nothing {
  claim result

  proof if look_the_same(one, other, user) { lists_are_the_same(one, other, user, today_at(now)) }
  first = outcome(() => home.screen(user, now, one))
  second = outcome(() => home.screen(user, now, other))
  proof_only(if look_the_same(one, other, user) { identical(first, second) })
}

pub fn movements_tell_nothing(
  one: State,
  other: State,
  user: User,
  now: Now,
  group_id: Text,
) -> ProofOnly<Bool> fails nothing {
  claim result

  proof if look_the_same(one, other, user) { lists_are_the_same(one, other, user, today_at(now)) }
  first = outcome(() => stays.of_group(user, now, one, group_id))
  second = outcome(() => stays.of_group(user, now, other, group_id))
  proof_only(if look_the_same(one, other, user) { identical(first, second) })
}

pub fn adding_tells_nothing(
  edit one: State,
  edit other: State,
  user: User,
  edit tx: Tx,
  group_id: Text,
  details: StayDetails,
) -> ProofOnly<Bool> fails nothing {
  claim result

  spec were_alike = look_the_same(one, other, user)

  var other_tx = copy tx
  first = outcome(() => stays.add(user, edit one, edit tx, group_id, details))

  // allow(lost-edit): the copy only lets this call make the same id as the first.
  second = outcome(() => stays.add(user, edit other, edit other_tx, group_id, details))
  proof_only(
    if were_alike {
      identical(first, second) and have_same_stays(one, other, user)
    }
  )
}

pub fn updating_tells_nothing(
  edit one: State,
  edit other: State,
  user: User,
  now: Now,
  group_id: Text,
  id: Text,
  change: Edit<StayDetails>,
) -> ProofOnly<Bool> fails nothing {
  claim result

  spec were_alike = look_the_same(one, other, user)
  first = outcome(() => stays.update(user, now, edit one, group_id, id, change))
  second = outcome(() => stays.update(user, now, edit other, group_id, id, change))
  proof_only(
    if were_alike {
      identical(first, second) and have_same_stays(one, other, user)
    }
  )
}

pub fn removing_tells_nothing(
  edit one: State,
  edit other: State,
  user: User,
  now: Now,
  group_id: Text,
  seen: Seen<Stay>,
) -> ProofOnly<Bool> fails nothing {
  claim result

  spec were_alike = look_the_same(one, other, user)
  first = outcome(() => stays.remove(user, now, edit one, group_id, seen))
  second = outcome(() => stays.remove(user, now, edit other, group_id, seen))
  proof_only(
    if were_alike {
      identical(first, second) and have_same_stays(one, other, user)
    }
  )
}

// A change doesn't copy a secret to where its caller can read it later.
spec fn have_same_stays(one: State, other: State, user: User) -> Bool {
  if one.contacts.row(user.id) is some(id) {
    identical(one.itinerary_of(id), other.itinerary_of(id))
  }
}

// The parts of a contact's screen that come from walking a whole table.
proof fn lists_are_the_same(one: State, other: State, user: User, today: Day) {
  require look_the_same(one, other, user)
  claim identical(places.names_in(one), places.names_in(other))
  claim if one.contacts.row(user.id) is some(id) and one.groups.row(id) is some(group) {
    identical(
      sightings.of(one.itinerary_of(id), group.waiting_since, one.route(), today),
      sightings.of(other.itinerary_of(id), group.waiting_since, other.route(), today),
    )
  }

  claim if one.contacts.row(user.id) is some(id) and one.groups.row(id) is some(group) {
    told = sightings.of(one.itinerary_of(id), group.waiting_since, one.route(), today)
    identical(
      sightings.with_saved_marks(told, one, id),
      sightings.with_saved_marks(told, other, id),
    )
  }

  if one.contacts.row(user.id) is some(id) and one.groups.row(id) is some(group) {
    sightings.far_stops_make_no_difference(
      one.itinerary_of(id),
      group.waiting_since,
      one.route(),
      other.route(),
      today,
    )
  }
}
