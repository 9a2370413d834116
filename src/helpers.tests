// The steps that several features' scenes take. A day that's an Int counts from the start of March,
// so 0 is 28 February. The seasons are in seasons.tests, and the users come from account.tests and
// people.tests.
import calls { Edit, Seen }
import test_tabs { css }
import server/scenarios { TestClient }
import ../share/days { Day, date_of, march }
import ../share/delay { DaysLate }
import ../share/visits { meets }
import ./delays { Delay, LateStop, Preview }
import ./groups { GroupDetails }
import ./news { Notice }
import ./notices
import ./places { PlaceDetails }
import ./plan { Plan }
import ./seasons { Library }
import ./stays { ListedStay, StayDetails }
import ./stops { Removal, StopDetails }

// ## Places and groups

pub fn add_place(librarian: TestClient, name: Str) -> Text {
  librarian.send(Server.places.add(PlaceDetails { name }))
}

pub fn remove_place(librarian: TestClient, name: Str) {
  place = librarian.send(Server.places.list()).first_where(it => it.details.name == name) else never
  librarian.send(Server.places.remove(Seen.of(place)))
}

pub fn add_group(librarian: TestClient, name: Str, waiting_since: Day = march(1)) -> Text {
  librarian.send(Server.groups.add(GroupDetails { name, waiting_since: date_of(waiting_since) }))
}

pub fn group_named(librarian: TestClient, name: Str) -> Text {
  plan_for(librarian).groups.first_where(group => group.name == name)?.id else never
}

pub fn group_details(librarian: TestClient, id: Str) -> GroupDetails {
  librarian.send(Server.groups.one(id)).group.details
}

pub fn set_waiting_since(librarian: TestClient, id: Str, day: Day) {
  was = group_details(librarian, id)
  changed = GroupDetails { ..was, waiting_since: date_of(day) }
  _ = librarian.send(Server.groups.update(id, Edit.of(was, changed)))
}

pub fn remove_group(librarian: TestClient, id: Str) {
  librarian.send(Server.groups.remove(Seen.of(librarian.send(Server.groups.one(id)).group)))
}

// ## Stays

pub fn staying(place_id: Str, first: Int, last: Int) -> StayDetails {
  StayDetails { place_id, first_day: date_of(march(first)), last_day: date_of(march(last)) }
}

pub fn stays_of(client: TestClient, group_id: Str) -> List<ListedStay> {
  client.send(Server.stays.of_group(group_id)).stays
}

// A group's stays are in order, and the first is at position 0.
pub fn change_stay(client: TestClient, group_id: Str, details: StayDetails, position: Int = 0) {
  listed = copy stays_of(client, group_id)[position]
  _ = client.send(Server.stays.update(group_id, listed.stay.id, Edit.of(listed.details, details)))
}

pub fn remove_stay(client: TestClient, group_id: Str, position: Int = 0) {
  client.send(Server.stays.remove(group_id, Seen.of(stays_of(client, group_id)[position].stay)))
}

pub fn remove_all_stays(client: TestClient, group_id: Str) {
  for _ in stays_of(client, group_id) { remove_stay(client, group_id) }
}

pub fn visit_days(client: TestClient, group_id: Str) -> List<Int> {
  client.send(Server.stays.of_group(group_id)).library.visits.map(visit => visit.day - march(0))
}

// ## Stops

pub fn plan_for(librarian: TestClient) -> Plan { librarian.send(Server.plan.whole()) }

pub fn stopping(place_id: Str, day: Int) -> StopDetails {
  StopDetails { place_id, day: date_of(march(day)) }
}

pub fn add_stops(librarian: TestClient, planned: [StopDetails]) {
  for details in planned { librarian.send(Server.stops.add(details)) }
}

pub fn change_stop(it: Library, was: StopDetails, now: StopDetails) {
  day = was.day.day_number()
  _ = it.librarian.send(Server.stops.update(day, stop_id(it.librarian, day), Edit.of(was, now)))
}

pub fn fix_maikona(it: Library) {
  change_stop(it, stopping(it.maikona, 12), StopDetails {
    ..stopping(it.maikona, 12),
    is_fixed: true,
  })
}

pub fn remove_stop(librarian: TestClient, day: Int) {
  plan = plan_for(librarian)
  stop = plan.stops.first_where(it => it.day == march(day)) else never
  group_ids = plan.groups.filter(group => meets(stop, group.itinerary)).map(group => group.id)
  librarian.send(Server.stops.remove(Seen.of(Removal { stop, group_ids: group_ids.sorted() })))
}

// This is empty if there's no stop on that day.
pub fn stop_id(librarian: TestClient, day: Day) -> Text {
  plan_for(librarian).stops.first_where(stop => stop.day == day)?.id else ""
}

pub fn stop_days(librarian: TestClient) -> List<Int> {
  plan_for(librarian).stops.map(stop => stop.day - march(0))
}

// ## Notices

pub fn notices_for(librarian: TestClient) -> List<Notice> {
  librarian.send(Server.notices.list()).map(listed => listed.notice)
}

pub fn clear_notices(it: Library) {
  for notice in notices_for(it.librarian) {
    it.librarian.send(Server.notices.settle(Seen.of(notice), none))
  }
}

// ## Delays

pub fn running_late(it: Library, place_id: Str, day: Int, days: DaysLate) -> Delay {
  id = stop_id(it.librarian, march(day))
  Delay { cause: :late(LateStop { day: march(day), id, place_id, days }), moves_fixed: false }
}

pub fn preview_of(it: Library, wanted: Delay) -> Preview {
  it.librarian.send(Server.delays.preview(wanted))
}

pub fn confirm_shown(it: Library, shown: Preview) {
  it.librarian.send(Server.delays.confirm(Seen.of(shown.outcome)))
}

pub fn make_delay(it: Library, wanted: Delay) { confirm_shown(it, preview_of(it, wanted)) }

pub fn called_off_lines(client: TestClient, address: Str = "/") -> List<Text> {
  client.open_tab(address).texts(css(".next-visit .called-off"))
}
