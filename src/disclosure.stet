// An asker's answer to a request for a detail, whether that's exact or a check.
import calls { Seen }
import time { YearMonth }
import server/backend { ServerZone, Tx, User }
import ../share/details { Detail, DetailKind, block_for }
import ./access
import ./conversation { by_asker, today }
import ./crowd { Profile }
import ./naming
import ./state { Question, State }

// What sharing would reveal. `crowd` is how many fit it together with those already `released`.
// For a check, `others` is how many fit those and would give the other answer.
pub data Offer { detail: Detail, released: List<Detail>, crowd: Int, others: Int? = none }

// The offer for the question's open request about this detail, whether that's exact or a check.
pub fn offer(
  db: State,
  question: Question,
  asker: Profile,
  kind: DetailKind,
  month: YearMonth,
) -> Offer {
  detail = match question.requests.first_where(it => it.kind == kind)?.check {
    some(check) => asker.answer(check, month)
    none => asker.detail(kind, month)
  }

  Offer {
    detail,
    released: question.released,
    crowd: crowd_with(db, question, detail),
    others: detail.opposite().map(opposite => crowd_with(db, question, opposite)),
  }
}

// As the asker sees it, with names in place of ids.
pub fn Offer.shown(self, db: State) -> Offer {
  Offer {
    ..self,
    detail: naming.shown_detail(db, @detail),
    released: naming.shown_details(db, @released),
  }
}

fn crowd_with(db: State, question: Question, detail: Detail) -> Int {
  var revealed = question.released
  revealed.push(detail)
  crowd.size(db.profiles, revealed)
}

// `seen` only says which request this answers, and is compared. What's released comes from the
// profile, and the crowds are counted afresh.
export mutation share(
  user: User,
  edit db: State,
  edit tx: Tx,
  zone: ServerZone,
  number: Int,
  seen: Seen<Offer>,
) {
  // The asker saw the detail, all that it's added to, and how many people fit them together.
  claim if succeeds {
    any access.own_question(_, _, _) returned question {
      db.questions.row(question.id) is some(saved)
        and naming.are_shown_as(old db, saved.released, seen.value.released + [seen.value.detail])
        and crowd.size(db.profiles, saved.released) == seen.value.crowd
    }
  }

  // For a check, they also saw how many would give the other answer.
  claim if succeeds and seen.value.detail.check() is not none {
    any access.own_question(_, _, _) returned question {
      db.questions.row(question.id)?.released.last()?.opposite() is some(opposite)
        and seen.value.others == crowd.size(db.profiles, question.released + [opposite])
    }
  }

  (question, asker) = (access.own_question(db, user, number), access.enrolled_profile(db, user))
  kind = seen.value.detail.kind()
  check_requested(question, kind)
  current = offer(db, question, asker, kind, today(zone, tx.now).year_month())
  shown = current.shown(db)
  if shown.detail.check() != seen.value.detail.check() {
    fail calls.invalid(
      "That wasn't shared, since the open request is for something else, or a name in it has changed."
    )
  }

  check_crowd(current)
  if not asker.fits(current.detail) {
    fail calls.invalid("That wasn't shared, since your profile says that you haven't started yet.")
  }

  seen.check_unchanged(
    shown,
    message: "What you'd share, or how many people fit it, has changed. Look again before you decide.",
  )
  conversation.record(edit db, question, by_asker(zone, tx, :released(current.detail)))
}

// This is also the only way to answer when a detail is blocked, so the desk can't tell the two
// apart.
export mutation decline(
  user: User,
  edit db: State,
  edit tx: Tx,
  zone: ServerZone,
  number: Int,
  kind: DetailKind,
) {
  question = access.own_question(db, user, number)
  check_requested(question, kind)
  conversation.record(edit db, question, by_asker(zone, tx, :declined(kind)))
}

fn check_requested(question: Question, kind: DetailKind) {
  if not question.is_requested(kind) {
    fail calls.invalid("There's no open request for your {kind.noun} on this question.")
  }
}

fn check_crowd(proposed: Offer) {
  // The rule in `State.rules` would also hold if every detail were blocked.
  claim succeeds == (proposed.crowd >= 5 and proposed.others is not some(1..=4))

  match block_for(proposed.crowd, proposed.others) {
    some(:too_few_alike) =>
      fail calls.forbidden("That wasn't shared, since fewer than five people would fit.")
    some(:too_few_others) => fail calls.forbidden(
      "That wasn't shared, since only one to four people would give the other answer."
    )
    none => {}
  }
}
