// What the proof of `put_back` knows on the way.
part of delay

// There's a slot for each of the first `count` stops, and the last of those is kept.
spec fn are_put_back(slots: [Slot], stops: [Stop], count: Int, terms: Terms) -> Bool {
  slots.size == count
    and (every i, slot in slots { slot.stop == stops[i] })
    and (count == 0 or not slots[count - 1].is_dropped)
    and (every i in 0..count { moves_just_enough(slots, i, terms) })
    and (every i in 0..count { is_dropped_for_cause(slots, i, terms) })
    and keep_their_order(slots)
    and leave_time(slots, terms)
}

// The slots so far keep the rules.
spec fn are_settled(slots: [Slot], terms: Terms) -> Bool {
  (every later in 0..slots.size {
    every i in 0..later { slots[i].stop.day < slots[later].stop.day }
  })
    and (every i in 0..slots.size { moves_just_enough(slots, i, terms) })
    and (every i in 0..slots.size { is_dropped_for_cause(slots, i, terms) })
    and keep_their_order(slots)
    and leave_time(slots, terms)
}

// They'll keep the rules once the fixed stop follows them.
spec fn are_ready_for(stop: Stop, slots: [Slot], terms: Terms) -> Bool {
  fixed = Slot { stop, day: stop.day }
  (every i in 0..slots.size { moves_just_enough(slots, i, terms) })
    and (every i in 0..slots.size {
      is_dropped_for_cause(slots, i, terms)
        or (may_be_dropped(slots[i], terms)
          and not reaches(slots[i], fixed, terms)
          and every next in i..slots.size { not slots[next].stop.is_fixed })
    })
    and keep_their_order(slots)
    and leave_time(slots, terms)
    and (every slot in slots { slot.is_dropped or slot.day < fixed.day })
    and every last in 0..slots.size {
      if is_last_kept(slots, last, slots.size) { reaches(slots[last], fixed, terms) }
    }
}

spec fn have_same_stops(slots: [Slot], others: [Slot]) -> Bool {
  slots.size == others.size and every i, slot in slots { slot.stop == others[i].stop }
}

// The slot before `first` leaves time for the fixed stop. None from there on does, and each of
// those may be dropped.
spec fn is_first_in_the_way(first: Int?, slots: [Slot], fixed: Stop, terms: Terms) -> Bool {
  from = first else slots.size
  0 <= from <= slots.size
    and first != slots.size
    and (from == 0 or slots[from - 1].leaves_time_for(fixed, terms))
    and every i in from..slots.size {
      not slots[i].leaves_time_for(fixed, terms)
        and not slots[i].stop.is_fixed
        and not terms.is_late(slots[i].stop)
        and slots[i].day > terms.today
    }
}

// Of the slots that there were `before`, the one at `first` is dropped, and the next `count` have
// been judged afresh.
spec fn are_judged(
  slots: [Slot],
  before: [Slot],
  first: Int,
  count: Int,
  fixed: Stop,
  terms: Terms,
) -> Bool {
  target = Slot { stop: fixed, day: fixed.day }
  slots.size == first + 1 + count
    and (every i, slot in slots { slot.stop == before[i].stop })
    and (every i in 0..first { slots[i] == before[i] })
    and slots[first].is_dropped
    and (every i in first..slots.size { slots[i].day > terms.today })
    and (every i in 0..slots.size { moves_just_enough(slots, i, terms) })
    and (every i in first..slots.size {
      slots[i].is_dropped == not reaches(slots[i], target, terms)
    })
    and keep_their_order(slots)
    and leave_time(slots, terms)
}

// Adding a slot doesn't change which is the last to be kept before any other.
proof fn each_has_the_same_last_kept(earlier: [Slot], slots: [Slot]) {
  require earlier.size <= slots.size and every i, slot in earlier { slots[i] == slot }
  claim every i in 0..earlier.size {
    every last in 0..i {
      is_last_kept(slots, last, i) == is_last_kept(earlier, last, i)
    }
  }
}
