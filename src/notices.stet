// Listing the notices for the librarians, and clearing one. telling.stet records them, and
// news.stet works out what each one says.
import calls { Seen }
import server/backend { Now, Staff, Tx }
import ../share/atlas { Atlas }
import ../share/days { today_at }
import ./access
import ./account
import ./news { Notice, has_news }
import ./plan
import ./state { State }
import ./suggesting { Offer, Suggestion }
import ./suggestions

pub data ListedNotice { notice: Notice, changed_by: Text, changed_at: Moment, offers: List<Offer> }

// Those that have lost a visit come first, and then whoever would wait longest.
export query list(librarian: Staff, now: Now, db: State) -> List<ListedNotice> {
  claim if succeeds {
    every listed in result {
      every offer in listed.offers {
        suggestions.keeps_the_rules(offer.suggestion, db, today_at(now), listed.notice.group_id)
      }
    }
  }

  // Every group that has lost a visit, has taken dates back, or whose stays have changed since its
  // notice began, is listed.
  claim succeeds and every (id, _) in db.groups.entries() {
    if has_news(db, id, today_at(now)) {
      any listed in result { listed.notice.group_id == id }
    }
  }

  claim succeeds
    and every listed in result { news.shows_what_is_missed(listed.notice, db, today_at(now)) }
  claim succeeds and every listed in result { news.shows_what_was_called_off(listed.notice, db) }
  claim succeeds and every listed in result {
    db.notice_of(listed.notice.group_id)?.taken_back == listed.notice.taken_back
  }

  whole = plan.build(db, librarian, today_at(now))
  atlas = Atlas(whole.walks)
  var listed = List<ListedNotice>()
  for at, group in whole.groups {
    invariant every done in whole.groups[..at] {
      if has_news(db, done.id, whole.today) {
        any it in listed { it.notice.group_id == done.id }
      }
    }

    invariant every it in listed {
      every offer in it.offers {
        suggestions.keeps_the_rules(offer.suggestion, db, whole.today, it.notice.group_id)
      }
    }

    pass = access.librarians_pass(librarian, group.id)
    saved = pass.notice(db) else continue
    notice = news.describe(db, pass, saved, whole.today)
    if notice.is_empty() { continue }
    listed.push(ListedNotice {
      notice,
      changed_by: account.name_of(db, saved.changed_by),
      changed_at: saved.changed_at,
      offers: suggestions.offers_for(db, whole, atlas, group, notice),
    })
  }

  listed.sorted_by(it => not it.notice.has_losses())
}

// Clears a notice, and makes the stop that was suggested with it if there is one. It's refused if
// the group's plans have changed again, so that no change goes unseen.
export mutation settle(
  librarian: Staff,
  now: Now,
  edit db: State,
  edit tx: Tx,
  seen: Seen<Notice>,
  suggestion: Suggestion?,
) {
  claim if succeeds {
    if suggestion is some(it) {
      suggestions.was_accepted(it, old db, db, today_at(now), seen.value.group_id)
    } else {
      identical(db.stops, old db.stops)
    }
  }

  // It names no place that the librarian wasn't shown.
  claim if succeeds {
    old db.notice_of(seen.value.group_id)?.taken_back == seen.value.taken_back
  }

  claim identical(db, State { ..old db, stops: db.stops, notices: db.notices })
  claim db.notices.differs_only_at(old db.notices, seen.value.group_id)

  (group_id, today) = (seen.value.group_id, today_at(now))
  pass = access.librarians_pass(librarian, group_id)
  saved = pass.notice(db) else fail calls.not_found("Another librarian has dealt with that change.")
  seen.check_unchanged(news.describe(db, pass, saved, today))
  if suggestion is some(accepted) {
    suggestions.apply(edit db, librarian, today, group_id, accepted, tx.new_id())
  }

  db.notices.remove(group_id)
}
