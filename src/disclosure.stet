// An asker's answer to a request for a detail.
import calls { Seen }
import time { YearMonth }
import server/backend { ServerZone, Tx, User }
import ../share/details { Detail, DetailKind, min_crowd }
import ./access
import ./asking { by_asker }
import ./conversation { today }
import ./crowd { Profile }
import ./state { Question, State }

// What sharing would reveal. `crowd` is how many fit it together with those already `released`.
pub data Offer { detail: Detail, released: List<Detail>, crowd: Int }

pub fn offer(
  db: State,
  question: Question,
  asker: Profile,
  kind: DetailKind,
  month: YearMonth,
) -> Offer {
  detail = asker.detail(kind, month)
  var revealed = question.released
  revealed.push(detail)
  Offer { detail, released: question.released, crowd: crowd.size(db.profiles, revealed) }
}

// `seen` is only compared. What's released comes from the profile, and the crowd is counted afresh.
export mutation share(
  user: User,
  edit db: State,
  edit tx: Tx,
  zone: ServerZone,
  number: Int,
  seen: Seen<Offer>,
) {
  // The asker saw the detail, all that it's added to, and how many people fit them together.
  claim if succeeds {
    any access.own_question(_, _, _) returned question {
      db.questions.row(question.id) is some(saved)
        and saved.released == seen.value.released + [seen.value.detail]
        and crowd.size(db.profiles, saved.released) == seen.value.crowd
    }
  }

  (question, asker) = (access.own_question(db, user, number), access.enrolled_profile(db, user))
  kind = seen.value.detail.kind()
  check_requested(question, kind)
  current = offer(db, question, asker, kind, today(zone, tx.now).year_month())
  check_crowd(current)
  if not asker.fits(current.detail) {
    fail calls.invalid("That wasn't shared, since your profile says that you haven't started yet.")
  }

  seen.check_unchanged(
    current,
    message: "What you'd share, or how many people fit it, has changed. Look again before you decide.",
  )
  conversation.record(edit db, question, by_asker(zone, tx, :released(current.detail)))
}

// This is also the only way to answer when a detail is blocked, so the desk can't tell the two
// apart.
export mutation decline(
  user: User,
  edit db: State,
  edit tx: Tx,
  zone: ServerZone,
  number: Int,
  kind: DetailKind,
) {
  question = access.own_question(db, user, number)
  check_requested(question, kind)
  conversation.record(edit db, question, by_asker(zone, tx, :declined(kind)))
}

fn check_requested(question: Question, kind: DetailKind) {
  if not question.is_requested(kind) {
    fail calls.invalid("There's no open request for your {kind.noun} on this question.")
  }
}

fn check_crowd(proposed: Offer) {
  // The rule in `State.rules` would also hold if every detail were blocked.
  claim succeeds == (proposed.crowd >= 5)

  if proposed.crowd < min_crowd {
    fail calls.forbidden("That wasn't shared, since fewer than five people would fit.")
  }
}

// Nothing calls this. It proves that an offer on the asker's screen can be shared just when it says
// that five or more people fit.
pub fn offers_are_kept(
  edit db: State,
  edit tx: Tx,
  user: User,
  zone: ServerZone,
  number: Int,
  seen: Seen<Offer>,
) -> Bool fails nothing {
  claim result

  (question, asker, screen) = (
    access.own_question(db, user, number),
    access.enrolled_profile(db, user),
    asking.one(user, db, tx.now, zone, number),
  ) catch _ {
    return true
  }

  shown = seen.value
  has_started = asker.started <= zone.to_local(tx.now).date.year_month()
  is_offered = screen.requests.any(request => request.offer == shown)
  if question.status is :closed or not has_started or not is_offered { return true }

  share(user, edit db, edit tx, zone, number, seen) catch _ { return shown.crowd < 5 }
  shown.crowd >= 5
}
