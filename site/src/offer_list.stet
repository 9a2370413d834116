// The stops that are suggested for a group.
import icons { Icon }
import widgets/toasts
import ../../share/days { Day, day_and_month, in_days, short, start_of_wait }
import ../../src/places { PlaceName }
import ../../src/suggesting { Offer, Suggestion }
import ./place_names { name_in }

pub view OfferList(
  offers: List<Offer>,
  place_names: List<PlaceName>,
  today: Day,
  on.accept: Suggestion,
) {
  if offers.is_empty() {
    <p class="muted">
      "No stop to suggest. With the dates that they've given, none fits the walks and cuts a wait without taking another group's visit, or shifting it too far."
    </p>
  }
  <ul class="offers" tabindex="-1">
    for offer in offers key offer.suggestion {
      title = title_of(offer.suggestion, place_names)
      <li>
        <Icon
          name={if offer.suggestion.replaces is none { icons.map_pin_plus } else { icons.shuffle }}
        />
        <div><strong>{title}</strong><small>{effect_of(offer, today)}</small></div>
        <button
          aria-label={title}
          on.click={
            await on.accept(offer.suggestion)
            toasts.show("That stop is now in the plan.", kind: :success)
          }
        >
          if offer.suggestion.replaces is none { "Add" } else { "Move" }
        </button>
      </li>
    }
  </ul>
}

fn title_of(suggestion: Suggestion, place_names: [PlaceName]) -> Text {
  target = "{name_in(place_names, suggestion.stop.place_id)} on {short(suggestion.stop.day)}"
  moved = suggestion.replaces else return "Add a stop at {target}"
  to = if moved.place_id == suggestion.stop.place_id { short(suggestion.stop.day) } else { target }
  "Move the {day_and_month(moved.day)} stop at {name_in(place_names, moved.place_id)} to {to}"
}

fn effect_of(offer: Offer, today: Day) -> Text {
  Suggestion { stop, replaces, shifts } = offer.suggestion
  wait = offer.wait
  var words = "Books after {in_days(stop.day - wait.from)}"
  if not wait.is_open { words.add(" instead of {wait.days()}") }
  words.add(", counting from {start_of_wait(wait.from, today)}.")
  if replaces is some(moved) {
    for group in shifts {
      words.add(
        " {group.name}'s visit moves from {day_and_month(moved.day)} to {day_and_month(stop.day)}."
      )
    }
  }

  if not offer.also_meets.is_empty() { words.add(" Also meets {offer.also_meets.join(" and ")}.") }
  words
}
