// Says that a group's plans have changed or that a delay has cost it a visit, and what the library
// could do about it.
import calls
import icons { Icon }
import widgets/relative_time { RelativeTime }
import ../../share/days { short, span }
import ../../share/itinerary { Stay }
import ../../share/visits { LostVisit }
import ../../src/news { Notice, StayChange }
import ../../src/notices { ListedNotice }
import ../../src/plan { Plan }
import ./offer_list { OfferList }
import ./place_names { name_or_removed }
import ./plan_facts

// A change that leaves a group its visits is folded away, so that it doesn't bury one that doesn't.
pub view Notices(plan: Plan, changes: List<ListedNotice>) {
  live quiet = changes.filter(listed => not is_urgent(plan, listed))

  <div class="stack notices" tabindex="-1">
    for listed in changes if is_urgent(plan, listed) key listed.notice.group_id {
      <NoticeCard plan={plan} listed={listed}/>
    }
    if not @quiet.is_empty() {
      <details>
        <summary>"Less urgent: new plans from {@quiet.size.with_noun("group", "groups")}"</summary>
        <div class="stack">
          for listed in @quiet key listed.notice.group_id {
            <NoticeCard plan={plan} listed={listed}/>
          }
        </div>
      </details>
    }
  </div>
}

fn is_urgent(plan: Plan, listed: ListedNotice) -> Bool {
  group = plan.groups.first_where(it => it.id == listed.notice.group_id) else return false
  not listed.notice.missed.is_empty()
    or not listed.notice.called_off.is_empty()
    or plan_facts.next_visit(group) is none
}

fn has_new_plans(notice: Notice) -> Bool {
  not (notice.changes.is_empty() and notice.missed.is_empty() and notice.taken_back.is_empty())
}

// This follows the group's name.
fn headline(notice: Notice) -> Text {
  count = notice.called_off.size
  if count == 0 { return "has new plans" }
  loss: Text = if count == 1 {
    "loses a visit to our delay"
  } else {
    "loses {count} visits to our delay"
  }

  if has_new_plans(notice) { "has new plans, and {loss}" } else { loss }
}

view NoticeCard(plan: Plan, listed: ListedNotice) {
  live notice = listed.notice
  live decision = calls.deciding_on(@notice)

  group = plan.groups.first_where(it => it.id == @notice.group_id) else return

  <article class="notice" class.urgent={is_urgent(plan, listed)}>
    <div>
      <h2><a href="/groups/{group.id}">{group.name}</a>" {headline(@notice)}"</h2>
      if has_new_plans(@notice) {
        <small class="muted">
          "Entered by {listed.changed_by}, "
          <RelativeTime at={listed.changed_at} is_past={true}/>
        </small>
      }
      <ul class="changes">
        for change in @notice.changes { <li>{describe(plan, change)}</li> }
      </ul>
      if not @notice.taken_back.is_empty() {
        <p class="taken-back">{describe_taken_back(plan, @notice.taken_back)}</p>
      }
      for visit in @notice.missed key visit.day() {
        <p class="lost">
          <Icon name={icons.triangle_alert}/>
          {describe_missed(plan, visit)}
        </p>
      }
      for visit in @notice.called_off key visit {
        <p class="lost">
          <Icon name={icons.clock}/>
          "Our delay called off their visit at {place_name(plan, visit.place_id())} on {short(visit.day())}."
        </p>
      }
    </div>
    <div>
      <OfferList
        offers={listed.offers}
        place_names={plan.place_names}
        today={plan.today}
        on.accept={await Server.notices.settle(@decision.seen, value)}
      />
      <button
        class="ghost small"
        aria-label="Leave the route as it is for {group.name}"
        on.click={await Server.notices.settle(@decision.seen, none)}
      >
        "Leave the route as it is"
      </button>
    </div>
  </article>
}

// The plan has its places in order of name, and any that have been removed come last.
fn describe_taken_back(plan: Plan, place_ids: [Text]) -> Text {
  names = place_ids
    .sorted_by(
      id => plan.place_names.find_where(place => place.id == id) else plan.place_names.size
    )
    .map(id => place_name(plan, id))
  (others, last) = (names[..(names.size - 1)], names[names.size - 1])
  places = if others.is_empty() { last } else { "{others.join(", ")} and {last}" }
  "Dates were entered and then taken back at {places}."
}

fn describe_missed(plan: Plan, visit: LostVisit) -> Text {
  stop = "stop at {place_name(plan, visit.place_id())} on {short(visit.day())}"
  if plan.stops.any(it => it.day == visit.day() and it.place_id == visit.place_id()) {
    "The {stop} no longer meets them."
  } else {
    "Their new plans missed the {stop}, which has since been moved or removed."
  }
}

fn describe(plan: Plan, change: StayChange) -> Text {
  words: Text = match (change.was, change.now) {
    (some(was), some(now)) => "{summary(plan, now)}{instead_of(plan, was, now)}"
    (none, some(now)) => "New: {summary(plan, now)}"
    (some(was), none) => "No longer {summary(plan, was)}"
    (none, none) => ""
  }

  note = change.now?.note else ""
  if note.is_blank() { words } else { "{words}. “{note}”" }
}

fn summary(plan: Plan, stay: Stay) -> Text {
  "{place_name(plan, stay.place_id)}, {span(stay.first_day, stay.last_day)}"
}

// This is empty if only the note has changed.
fn instead_of(plan: Plan, was: Stay, now: Stay) -> Text {
  if was.place_id != now.place_id { return ", instead of {summary(plan, was)}" }
  if (was.first_day, was.last_day) == (now.first_day, now.last_day) { return "" }
  ", instead of {span(was.first_day, was.last_day)}"
}

fn place_name(plan: Plan, id: Str) -> Text { name_or_removed(plan.place_names, id) }
