// What the server saves, and the rules that every change has to follow.
import unicode
import server/members
import server/private_rows { Private }
import server/saved_state
import server/store
import ../share/atlas { Atlas, Walk, WalkDays }
import ../share/days { Day, today_at }
import ../share/itinerary { Itinerary }
import ../share/route { Leg, Stop }
import ../share/visits { LostVisit }
import ./roles { Role }

// A form shows the message that follows each `where`.
pub type UserName = Text
  where not it.is_blank() and it.char_count() <= 100, "Enter a name of up to 100 characters."

pub type Name = Text
  where not it.is_blank() and it.char_count() <= 60, "Enter a name of up to 60 characters."

pub type Note = Text where it.char_count() <= 300, "Keep the note to 300 characters."
pub type Latitude = F64 where -90.0 <= it <= 90.0, "Enter a latitude from -90 to 90."
pub type Longitude = F64 where -180.0 <= it <= 180.0, "Enter a longitude from -180 to 180."

// A watering place. Its position is only used to draw the map.
pub data Place { name: Name, note: Note = "", latitude: Latitude?, longitude: Longitude? }

pub data PlaceIndexes { name: store.Index<Text> }

pub PlaceIndexes is store.Indexes<Text, Place> {
  fn add_keys(edit self, _id: Text, place: Place) { @name.add_unique(unicode.name_key(place.name)) }
}

// Families that move together. Their wait is counted from `waiting_since` until their first visit.
pub data Group { name: Name, note: Note = "", waiting_since: Day }

pub data GroupIndexes { name: store.Index<Text> }

pub GroupIndexes is store.Indexes<Text, Group> {
  fn add_keys(edit self, _id: Text, group: Group) { @name.add_unique(unicode.name_key(group.name)) }
}

// Delays leave two marks on a stop. `is_late` says that it has been the late stop of one, and
// `put_off_from` has the first day on which one found it meeting each group, by the group's id.
pub data SavedStop {
  place_id: Text,
  is_fixed: Bool = false,
  note: Note = "",
  is_late: Bool = false,
  put_off_from: Map<Text, Private<Day>> = Map(),
  id: Text? = none,
}

pub SavedStop is store.Row { put_off_from as "first_met" }

// A stop keeps its id wherever it's moved. One that was saved before stops had ids goes by its day,
// so `stops.kept_of` saves that as its id.
pub fn SavedStop.id_on(self, day: Day) -> Text { @id else "day-{day}" }

pub fn SavedStop.on(self, day: Day) -> Stop {
  Stop {
    day,
    id: @id_on(day),
    place_id: @place_id,
    is_fixed: @is_fixed,
    note: @note,
    is_late: @is_late,
  }
}

// `before` is the group's itinerary as a librarian last saw it. `missed` has the visits that its
// changes have lost since then, and `called_off` those that delays have. `taken_back` has the id of
// each place where days that weren't in `before` have been entered and then taken away.
pub data SavedNotice {
  before: Itinerary,
  missed: List<LostVisit>,
  taken_back: List<Text> = [],
  called_off: List<LostVisit> = [],
  changed_by: Text,
  changed_at: Moment,
}

pub SavedNotice is store.Row { missed as "lost" }

// The visits that delays have lately taken from a group. This is for the group's own page, so it
// outlasts the notice.
pub data CalledOff { visits: List<LostVisit> }

pub type State {
  // By user id. Show these to others, and not email addresses.
  pub names: store.Table<Text, UserName> = store.Table(),
  pub places: store.Table<Text, Place, store.InMemory, PlaceIndexes> = store.Table(),  // by id

  // By the ids of the two places, the lesser first.
  pub walks: store.Table<(Text, Text), WalkDays> = store.Table(),
  pub groups: store.Table<Text, Group, store.InMemory, GroupIndexes> = store.Table(),  // by id

  // The id of the group that each contact speaks for, by their user id.
  pub contacts: store.Table<Text, Text> = store.Table(),

  // By the group's id, which is also each row's owner. Where herds will be is worth keeping secret.
  pub itineraries: store.Table<Text, Private<Itinerary>> = store.Table(),
  pub notices: store.Table<Text, Private<SavedNotice>> = store.Table(),
  pub called_off: store.Table<Text, Private<CalledOff>> = store.Table(),

  // By day, so the library is never at two places on one.
  pub stops: store.Table<Day, SavedStop> = store.Table(),
}

pub State is store.Tables

pub fn State.place_name(self, id: Str) -> Text {
  @places.get(id)?.name else panic("a place that's in use isn't removed")
}

pub fn State.recorded_walks(self) -> List<Walk> {
  claim every walk in result { @walks.row((walk.from, walk.to)) == walk.days }
  claim every (ends, days) in @walks.entries() {
    result.has(Walk { from: ends.0, to: ends.1, days })
  }

  @walks.all().to_list().map(((ends, days)) => Walk { from: ends.0, to: ends.1, days })
}

// Every stop, in order.
pub fn State.route(self) -> List<Stop> {
  // The last two claims cover these three, but `privacy.lists_are_the_same` needs a long search
  // without them.
  claim route.are_in_order(result)
  claim every stop in result { @stops.row(stop.day)?.on(stop.day) == stop }
  claim every day: Day {
    if @stops.row(day) is some(saved) { result.has(saved.on(day)) }
  }

  claim result.size == @stops.entries().size
  claim every i, (day, saved) in @stops.entries() {
    result[i] == Stop {
      day,
      id: saved.id_on(day),
      place_id: saved.place_id,
      is_fixed: saved.is_fixed,
      note: saved.note,
      is_late: saved.is_late,
    }
  }

  @stops.all().to_list().map(((day, saved)) => saved.on(day))
}

pub spec fn State.allows_for_walks(self, earlier: [Stop], today: Day) -> Bool {
  route.allow_for_walks(@route(), earlier, @recorded_walks(), today)
}

pub fn State.rushed_leg(self, earlier: [Stop], today: Day) -> Leg? {
  claim (result is none) == @allows_for_walks(earlier, today)

  route.rushed_leg(@route(), earlier, Atlas(@recorded_walks()), today)
}

// Only a claim can call these four, so they need no pass.
pub spec fn State.itinerary_of(self, group_id: Text) -> Itinerary {
  stored = @itineraries.row(group_id) else return Itinerary {}
  stored.read(private_rows.read_as(group_id)) else Itinerary {}
}

pub spec fn State.notice_of(self, group_id: Text) -> SavedNotice? {
  stored = try @notices.row(group_id)
  stored.read(private_rows.read_as(group_id))
}

pub spec fn State.called_off_for(self, group_id: Text) -> List<LostVisit> {
  stored = @called_off.row(group_id) else return []
  stored.read(private_rows.read_as(group_id))?.visits else []
}

pub spec fn State.put_off_from(self, group_id: Text, day: Day) -> Day? {
  stop = try @stops.row(day)
  stored = try stop.put_off_from.get(group_id)
  stored.read(private_rows.read_as(group_id))
}

pub fn State.has_stop_at(self, place_id: Str) -> Bool {
  @route().any(stop => stop.place_id == place_id)
}

pub fn State.has_walk_to(self, place_id: Str) -> Bool {
  @recorded_walks().any(walk => walk.from == place_id or walk.to == place_id)
}

pub fn State.contacts_of(self, group_id: Str) -> List<Text> {
  @contacts.all().keys().filter(user_id => @contacts.get(user_id) == group_id)
}

pub const database = saved_state.Database<State>.new()

// Users sign in with an email address that they've shown is theirs. Their session is in a cookie.
pub const store_options: saved_state.Options = saved_state.Options {
  members: members.Options {
    token_transport: :cookie,
    names: :confirmed_emails,
    top_role: Role.admin.rank(),  // so that an admin who leaves can be removed by another
  },
}

pub State is saved_state.Stored {
  keeps_members = true
  keeps_jobs = true
  staff_role = Role.librarian.rank()  // The lowest rank for an export that takes `Staff`.

  // This runs after every change. If a rule is broken, nothing is saved.
  fn rules(before: State, after: State, edit tx: saved_state.Tx) {
    State { names, places, walks, groups, contacts, itineraries, notices, called_off, stops } =
      after
    is_librarian = tx.role >= Role.librarian.rank()

    only_own_name = names.all_changes(before.names, (member_id, _, _) => member_id == tx.user_id)
    kept_names =
      tx.keeps_rule("only a librarian can set someone else's name", only_own_name or is_librarian)
    proved require kept_names

    route_is_untouched = stops.all_changes(before.stops, (_, _, _) => false)
      and walks.all_changes(before.walks, (_, _, _) => false)
    can_be_walked = route_is_untouched or after.rushed_leg(before.route(), today_at(tx.now)) is none
    kept_walks = tx.keeps_rule("stops allow for the walk between them", can_be_walked)
    proved require kept_walks

    plan_is_untouched = route_is_untouched
      and places.all_changes(before.places, (_, _, _) => false)
      and groups.all_changes(before.groups, (_, _, _) => false)
      and contacts.all_changes(before.contacts, (_, _, _) => false)
      and called_off.all_changes(before.called_off, (_, _, _) => false)
    kept_plan =
      tx.keeps_rule("only a librarian changes the plan", is_librarian or plan_is_untouched)
    proved require kept_plan

    // A day that's already saved may grow older than this.
    is_recent = groups.all_new_values(
      before.groups,
      group => group.waiting_since,
      day => today_at(tx.now) - 730 <= day <= today_at(tx.now),
    )

    kept_recent = tx.keeps_rule("a wait is only begun today or in the last 730 days", is_recent)
    proved require kept_recent

    only_own_group = itineraries.all_changes(before.itineraries, (group_id, _, changed) => {
      (is_librarian or before.contacts.get(tx.user_id) == group_id)
        and (changed is none or changed?.owner == group_id)
    })

    kept_own_group =
      tx.keeps_rule("a contact changes only their own group's movements", only_own_group)
    proved require kept_own_group

    leaves_notice = itineraries.all_changes(before.itineraries, (id, _, _) => notices.has(id))
      and notices.all_changes(before.notices, (id, _, notice) => {
        before.contacts.get(tx.user_id) == id and notice?.owner == id
      })

    kept_notices = tx.keeps_rule(
      "a contact's change leaves a notice, which only a librarian can clear",
      is_librarian or leaves_notice,
    )
    proved require kept_notices

    // These two leave out a group that's being added or removed, as the sample's are.
    names_places = itineraries.all_changes(before.itineraries, (id, _, _) => {
      not before.groups.has(id) or not groups.has(id) or names_what_was_taken(before, after, id)
    })

    kept_trace = tx.keeps_rule("a notice names each place where dates are taken back", names_places)
    proved require kept_trace

    remembers = notices.all_changes(before.notices, (id, _, _) => {
      not before.groups.has(id) or forgets_nothing(before, after, id)
    })

    kept_memory = tx.keeps_rule(
      "a notice keeps its first dates, its places and its called-off visits until it's cleared",
      remembers,
    )
    proved require kept_memory
  }

  // These are true of all the rows, so a new release tests them on those that it starts with too.
  fn invariants(before: State, after: State, edit checks: saved_state.Checks) {
    State { places, walks, itineraries, stops, .. } = after
    names_real_places = stops.all_new_values(
      before.stops,
      stop => stop.place_id,
      id => places.has(id),
    )
      and walks.all_changes(before.walks, ((from, to), _, days) => {
        days is none or (places.has(from) and places.has(to))
      })
      and itineraries.all_changes(before.itineraries, (_, _, changed) => {
        stored = changed else return true
        stays = stored.read(private_rows.read_as(stored.owner))?.stays else return false
        stays.all(stay => places.has(stay.place_id))
      })

    checks.guard_rule("stops, walks and stays name places that exist", names_real_places)

    removed_is_unused = places.all_changes(before.places, (id, _, place) => {
      if place is not none { return true }
      has_stay = itineraries.all().values().any(stored => {
        stored.read(private_rows.read_as(stored.owner))?.stays.any(it => it.place_id == id) == true
      })

      not has_stay and not after.has_stop_at(id) and not after.has_walk_to(id)
    })

    checks.guard_rule("a place that's in use isn't removed", removed_is_unused)
  }
}

// Each day that the group had is one that it still has, or that its notice began with, or else the
// notice names the place.
fn names_what_was_taken(before: State, after: State, group_id: Text) -> Bool {
  (began_with, now) = (first_dates(before, group_id), dates_in(after, group_id))
  named = notice_in(after, group_id)?.taken_back else []
  for stay in dates_in(before, group_id).stays {
    if named.has(stay.place_id) { continue }
    for day in stay.first_day..=stay.last_day {
      if not now.is_at(stay.place_id, day) and not began_with.is_at(stay.place_id, day) {
        return false
      }
    }
  }

  true
}

fn forgets_nothing(before: State, after: State, group_id: Text) -> Bool {
  notice = notice_in(after, group_id) else return true
  named = notice_in(before, group_id)?.taken_back else []
  called_off = notice_in(before, group_id)?.called_off else []
  notice.before == first_dates(before, group_id)
    and named.all(id => notice.taken_back.has(id))
    and called_off.all(visit => notice.called_off.has(visit))
}

// The dates that the group's notice began with, or that its next one will.
fn first_dates(db: State, group_id: Text) -> Itinerary {
  notice_in(db, group_id)?.before else dates_in(db, group_id)
}

// Only the rules can call these two, which take no pass.
fn dates_in(db: State, group_id: Text) -> Itinerary {
  claim result == db.itinerary_of(group_id)

  stored = db.itineraries.get(group_id) else return Itinerary {}
  stored.read(private_rows.read_as(group_id)) else Itinerary {}
}

fn notice_in(db: State, group_id: Text) -> SavedNotice? {
  claim result == db.notice_of(group_id)

  stored = try db.notices.get(group_id)
  stored.read(private_rows.read_as(group_id))
}
