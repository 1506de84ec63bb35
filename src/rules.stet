// What each of the rules in `State.rules` tests. `caller` opens the private rows of whoever is
// making the change, and nobody else's.
import time { Date }
import server/private_rows { Reader }
import ../share/conversations { Request }
import ../share/details { Detail, DetailKind }
import ./crowd
import ./state { State }

// A person's list gains only questions that are new in this change, and loses none.
pub fn authors_are_fixed(before: State, after: State, caller: Reader) -> Bool {
  after.asked.all_changes(before.asked, (user_id, _, _) => {
    (old_ids, new_ids) = (asked_by(before, caller), asked_by(after, caller))
    user_id == caller.owner
      and old_ids.all(id => new_ids.has(id))
      and new_ids.all(
        id => old_ids.has(id) or (after.questions.has(id) and not before.questions.has(id))
      )
  })
}

pub fn speakers_are_genuine(before: State, after: State, caller: Reader, is_adviser: Bool) -> Bool {
  after.entries.all_changes(before.entries, (key, _, entry) => match entry?.adviser_id {
    some(adviser_id) => is_adviser and adviser_id == caller.owner
    none => asked_by(after, caller).has(key.0)
  })
}

pub fn closed_questions_are_quiet(before: State, after: State) -> Bool {
  after.entries.all_changes(before.entries, (key, _, entry) => {
    before.questions.get(key.0)?.status is not some(:closed) or entry?.event is some(:reopened)
  })
}

// Nobody could trace a flood to its author. So after twenty steps in a row, an asker can only do
// what can't be repeated: answer an open request, or reopen the question.
pub fn askers_wait_their_turn(before: State, after: State) -> Bool {
  after.entries.all_changes(before.entries, (key, _, entry) => {
    question = before.questions.get(key.0) else return key.1 == 0
    has_room = key.1 < 20 or before.is_answered_since(question, key.1 - 20)
    has_room or entry?.adviser_id is not none or match entry?.event {
      some(:released(detail)) => question.is_requested(detail.kind())
      some(:declined(kind)) => question.is_requested(kind)
      some(:reopened) => question.status is :closed
      else => false
    }
  })
}

// A question's `active_on` is tested at each release too, since that dates a length of service.
pub fn days_are_today(before: State, after: State, now: Moment) -> Bool {
  after.entries.all_new_values(before.entries, entry => entry.day, day => could_be_today(day, now))
    and after.questions.all_new_values(
      before.questions,
      question => question.asked_on,
      day => could_be_today(day, now),
    )
    and after.questions.all_new_values(
      before.questions,
      question => (question.active_on, question.released),
      ((day, _)) => could_be_today(day, now),
    )
}

// A rule isn't told the server's time zone.
fn could_be_today(day: Date, now: Moment) -> Bool {
  (day.day_number() - time.date(now).day_number()).abs() <= 1
}

pub fn requests_are_the_advisers(before: State, after: State, is_adviser: Bool) -> Bool {
  after.questions.all_changes(before.questions, (id, _, _) => {
    is_adviser or requests_on(after, id).all(request => requests_on(before, id).has(request))
  })
    and after.entries.all_changes(before.entries, (_, _, entry) => match entry?.event {
      some(:requested(_)) => is_adviser and entry?.adviser_id is not none
      some(:released(_)) | some(:declined(_)) => entry?.adviser_id is none
      else => true
    })
}

// An answer ends every request about its detail, so there mustn't be a second.
pub fn requests_are_single(before: State, after: State) -> Bool {
  after.questions.all_changes(before.questions, (id, _, _) => {
    DetailKind.all.all(kind => {
      open = requests_on(after, id).count(it => it.kind == kind)
      open <= 1 or open <= requests_on(before, id).count(it => it.kind == kind)
    })
  })
}

// A request that stayed open would allow a release that nobody is asking for any more.
pub fn requests_end(before: State, after: State) -> Bool {
  none_on_closed = after.questions.all_new_values(
    before.questions,
    question => question.status is not :closed or question.requests.is_empty(),
    holds => holds,
  )

  none_on_closed and after.entries.all_changes(before.entries, (key, _, entry) => {
    question = after.questions.get(key.0) else return false
    match entry?.event {
      some(:released(detail)) => not question.is_requested(detail.kind())
      some(:declined(kind)) => not question.is_requested(kind)
      some(:closed) => question.status is :closed and question.requests.is_empty()
      else => true
    }
  })
}

// The five is the brief's. It doesn't come from `min_crowd`, so that a slip there is caught here.
pub fn releases_leave_a_crowd(before: State, after: State) -> Bool {
  after.questions.all_new_values(
    before.questions,
    question => question.released,
    released => released.is_empty() or crowd.size(after.profiles, released) >= 5,
  )
}

pub fn releases_are_final(before: State, after: State) -> Bool {
  after.questions.all_changes(before.questions, (id, _, _) => {
    released_on(before, id).all(detail => released_on(after, id).has(detail))
  })
}

pub fn releases_are_the_askers(before: State, after: State, caller: Reader) -> Bool {
  after.questions.all_changes(before.questions, (id, _, _) => {
    released_on(after, id).all(detail => {
      released_on(before, id).has(detail) or may_release(before, caller, id, detail)
    })
  })
}

// A band or an answer from another month can fit the asker too, and that month could be the one
// they started in.
pub fn service_is_current(before: State, after: State) -> Bool {
  after.questions.all_changes(before.questions, (id, _, question) => {
    released_on(after, id).all(detail => match detail {
      :service(_, as_of) | :served(_, _, as_of) =>
        released_on(before, id).has(detail) or question?.active_on.year_month() == as_of
      else => true
    })
  })
}

// If everyone but a few could answer a check, silence would point to those few. An answer is
// released by itself, so that it's counted with all that came before it.
pub fn answers_expose_nobody_else(before: State, after: State) -> Bool {
  after.questions.all_changes(before.questions, (id, _, _) => {
    (earlier, released) = (released_on(before, id), released_on(after, id))
    answer =
      released.first_where(it => it.check() is not none and not earlier.has(it)) else return true
    opposite = answer.opposite() else return false
    others = crowd.size(after.profiles, earlier + [opposite])
    released == earlier + [answer] and (others == 0 or others >= 5)
  })
}

// The rules above are about a question's list of details, and the desk also sees its entries.
pub fn releases_are_all_listed(before: State, after: State) -> Bool {
  after.entries.all_changes(before.entries, (key, _, entry) => match entry?.event {
    some(:released(detail)) => released_on(after, key.0).has(detail)
    else => true
  })
}

// As for a release, this five doesn't come from `min_crowd`.
pub fn new_questions_have_a_crowd(before: State, after: State) -> Bool {
  after.questions.all_changes(before.questions, (_, old_question, _) => {
    old_question is not none or after.profiles.size() >= 5
  })
}

pub fn questions_are_kept(before: State, after: State) -> Bool {
  after.questions.all_changes(before.questions, (_, old_question, question) => {
    was = old_question else return true
    now = question else return false
    (now.id, now.topic, now.subject, now.asked_on) == (was.id, was.topic, was.subject, was.asked_on)
  })
}

pub fn only_own_questions_change(
  before: State,
  after: State,
  caller: Reader,
  is_employee: Bool,
) -> Bool {
  after.questions.all_changes(before.questions, (id, _, _) => {
    is_employee and asked_by(after, caller).has(id)
  })
}

// The desk shows the name of whoever has taken a question, so that must never be its asker.
pub fn takers_are_advisers(before: State, after: State, caller: Reader, is_adviser: Bool) -> Bool {
  after.questions.all_new_values(
    before.questions,
    question => question.adviser_id,
    adviser_id => adviser_id is none or (is_adviser and adviser_id == caller.owner),
  )
}

fn may_release(db: State, caller: Reader, id: Str, detail: Detail) -> Bool {
  question = db.questions.get(id) else return false
  stored = db.profiles.get(caller.owner) else return false
  profile = stored.read(caller) else return false
  asked_by(db, caller).has(id)
    and question.status is not :closed
    and question.asks_for(detail)
    and profile.fits(detail)
}

fn released_on(db: State, id: Str) -> List<Detail> { db.questions.get(id)?.released else [] }

fn requests_on(db: State, id: Str) -> List<Request> { db.questions.get(id)?.requests else [] }

fn asked_by(db: State, caller: Reader) -> List<Text> {
  stored = db.asked.get(caller.owner) else return []
  stored.read(caller)?.ids else []
}
