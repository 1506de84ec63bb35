// The rules that every change has to keep, in the order that `State.rules` runs them. Each has what
// it tests, and then its name. All are checked before a change is saved. One that ends in
// `proved require` is also proved for every mutation.
//
// `caller` opens the private rows of whoever is making the change, and nobody else's.
import time { Date }
import server/private_rows { Reader }
import server/saved_state { Tx }
import ../share/conversations { Request }
import ../share/details { Detail, DetailKind }
import ./crowd
import ./roles { Role }
import ./state { State, is_active_employee }

// ## Accounts, lists and profiles

pub fn only_admins_name_others(before: State, after: State, edit tx: Tx) {
  holds = after.names.all_changes(before.names, (id, _, _) => id == tx.user_id or is_admin(tx))

  tx.guard_rule("only an administrator can set someone else's name", holds)
}

pub fn only_admins_change_choices(before: State, after: State, edit tx: Tx) {
  holds = after.choices.all_changes(before.choices, (_, _, _) => is_admin(tx))
    and after.spellings.all_changes(before.spellings, (_, _, _) => is_admin(tx))
    and after.choice_names.all_changes(before.choice_names, (_, _, _) => is_admin(tx))

  kept = tx.keeps_rule("only an administrator changes the departments and sites", holds)
  proved require kept
}

// An administrator may erase one, but not write it.
pub fn profiles_are_their_owners(before: State, after: State, edit tx: Tx) {
  holds = after.profiles.all_changes(before.profiles, (id, _, stored) => match stored {
    some(row) => id == tx.user_id and row.owner == id
    none => id == tx.user_id or is_admin(tx)
  })

  kept = tx.keeps_rule("nobody writes someone else's profile", holds)
  proved require kept
}

pub fn only_employees_enroll(before: State, after: State, edit tx: Tx) {
  holds = after.profiles.all_changes(before.profiles, (id, _, stored) => {
    stored is none or is_active_employee(tx, id)
  })

  kept = tx.keeps_rule("only an active employee enrolls", holds)
  proved require kept
}

// A rule isn't told whom a change has disabled, so this looks at every account. Only an
// administrator changes them.
pub fn only_employees_stay_enrolled(after: State, edit tx: Tx) {
  holds = not is_admin(tx)
    or tx.members.list().items
      .all(it => is_active_employee(tx, it.id) or not after.profiles.has(it.id))

  tx.guard_rule("only an active employee stays enrolled", holds)
}

// ## Conversations

// A person's list gains only questions that are new in this change, and loses none.
pub fn authors_are_fixed(before: State, after: State, edit tx: Tx, caller: Reader) {
  holds = after.asked.all_changes(before.asked, (user_id, _, _) => {
    (old_ids, new_ids) = (asked_by(before, caller), asked_by(after, caller))
    user_id == caller.owner
      and old_ids.all(id => new_ids.has(id))
      and new_ids.all(
        id => old_ids.has(id) or (after.questions.has(id) and not before.questions.has(id))
      )
  })

  kept = tx.keeps_rule("nobody makes someone else's question their own", holds)
  proved require kept
}

pub fn speakers_are_genuine(before: State, after: State, edit tx: Tx, caller: Reader) {
  holds = after.entries.all_changes(before.entries, (key, _, entry) => match entry?.adviser_id {
    some(adviser_id) => is_adviser(tx) and adviser_id == caller.owner
    none => asked_by(after, caller).has(key.0)
  })

  kept = tx.keeps_rule("only the asker and the advisers write, each as themselves", holds)
  proved require kept
}

pub fn entries_are_final(before: State, after: State, edit tx: Tx) {
  holds = after.entries.all_old_rows(before.entries, _ => false)

  kept = tx.keeps_rule("what has been said is never changed", holds)
  proved require kept
}

pub fn closed_questions_are_quiet(before: State, after: State, edit tx: Tx) {
  holds = after.entries.all_changes(before.entries, (key, _, entry) => {
    before.questions.get(key.0)?.status is not some(:closed) or entry?.event is some(:reopened)
  })

  kept = tx.keeps_rule("nothing is said on a closed question", holds)
  proved require kept
}

// Nobody could trace a flood to its author. So after twenty steps in a row, an asker can only do
// what can't be repeated: answer an open request, or reopen the question. The twenty doesn't come
// from `max_steps_in_a_row`, so that a slip there is caught here.
pub fn askers_wait_their_turn(before: State, after: State, edit tx: Tx) {
  holds = after.entries.all_changes(before.entries, (key, _, entry) => {
    question = before.questions.get(key.0) else return key.1 == 0
    has_room = key.1 < 20 or before.is_answered_since(question, key.1 - 20)
    has_room or entry?.adviser_id is not none or match entry?.event {
      some(:released(detail)) => question.is_requested(detail.kind())
      some(:declined(kind)) => question.is_requested(kind)
      some(:reopened) => question.status is :closed
      else => false
    }
  })

  kept = tx.keeps_rule("an asker adds only so much before an adviser answers", holds)
  proved require kept
}

// A question's `active_on` is tested at each release too, since that dates a length of service.
pub fn days_are_today(before: State, after: State, edit tx: Tx) {
  holds = after.entries.all_new_values(
    before.entries,
    entry => entry.day,
    day => could_be_today(day, tx.now),
  )
    and after.questions.all_new_values(
      before.questions,
      question => question.asked_on,
      day => could_be_today(day, tx.now),
    )
    and after.questions.all_new_values(
      before.questions,
      question => (question.active_on, question.released),
      ((day, _)) => could_be_today(day, tx.now),
    )

  tx.guard_rule("what's new is dated today", holds)
}

// A rule isn't told the server's time zone.
fn could_be_today(day: Date, now: Moment) -> Bool {
  (day.day_number() - time.date(now).day_number()).abs() <= 1
}

// ## Details

// The five is the brief's. It doesn't come from `min_crowd`, so that a slip there is caught here.
pub fn releases_leave_a_crowd(before: State, after: State, edit tx: Tx) {
  holds = after.questions.all_new_values(
    before.questions,
    question => question.released,
    released => released.is_empty() or crowd.size(after.profiles, released) >= 5,
  )

  kept = tx.keeps_rule("a release leaves a crowd of at least five", holds)
  proved require kept
}

pub fn releases_are_final(before: State, after: State, edit tx: Tx) {
  holds = after.questions.all_changes(before.questions, (id, _, _) => {
    released_on(before, id).all(detail => released_on(after, id).has(detail))
  })

  kept = tx.keeps_rule("a released detail is never changed", holds)
  proved require kept
}

pub fn releases_are_the_askers(before: State, after: State, edit tx: Tx, caller: Reader) {
  holds = after.questions.all_changes(before.questions, (id, _, _) => {
    released_on(after, id).all(detail => {
      released_on(before, id).has(detail) or may_release(before, caller, id, detail)
    })
  })

  kept = tx.keeps_rule("only the asker releases a detail, on request and from their profile", holds)
  proved require kept
}

fn may_release(db: State, caller: Reader, id: Str, detail: Detail) -> Bool {
  question = db.questions.get(id) else return false
  stored = db.profiles.get(caller.owner) else return false
  profile = stored.read(caller) else return false
  asked_by(db, caller).has(id)
    and question.status is not :closed
    and question.asks_for(detail)
    and profile.fits(detail)
}

// A band or an answer from another month can fit the asker too, and that month could be the one
// they started in.
pub fn service_is_current(before: State, after: State, edit tx: Tx) {
  holds = after.questions.all_changes(before.questions, (id, _, question) => {
    released_on(after, id).all(detail => match detail {
      :service(_, as_of) | :served(_, _, as_of) =>
        released_on(before, id).has(detail) or question?.active_on.year_month() == as_of
      else => true
    })
  })

  kept = tx.keeps_rule("a length of service is for the month of its release", holds)
  proved require kept
}

// If everyone but a few could answer a check, silence would point to those few. An answer is
// released by itself, so that it's counted with all that came before it.
pub fn answers_expose_nobody_else(before: State, after: State, edit tx: Tx) {
  holds = after.questions.all_changes(before.questions, (id, _, _) => {
    (earlier, released) = (released_on(before, id), released_on(after, id))
    answer =
      released.first_where(it => it.check() is not none and not earlier.has(it)) else return true
    opposite = answer.opposite() else return false
    others = crowd.size(after.profiles, earlier + [opposite])
    released == earlier + [answer] and (others == 0 or others >= 5)
  })

  kept = tx.keeps_rule("an answer leaves nobody, or at least five, with the other answer", holds)
  proved require kept
}

// The rules above are about a question's list of details, and the desk also sees its entries.
pub fn releases_are_all_listed(before: State, after: State, edit tx: Tx) {
  holds = after.entries.all_changes(before.entries, (key, _, entry) => match entry?.event {
    some(:released(detail)) => released_on(after, key.0).has(detail)
    else => true
  })

  kept = tx.keeps_rule("a conversation shows only the details that were released", holds)
  proved require kept
}

pub fn requests_are_the_advisers(before: State, after: State, edit tx: Tx) {
  holds = after.questions.all_changes(before.questions, (id, _, _) => {
    is_adviser(tx) or requests_on(after, id).all(request => requests_on(before, id).has(request))
  })
    and after.entries.all_changes(before.entries, (_, _, entry) => match entry?.event {
      some(:requested(_)) => is_adviser(tx) and entry?.adviser_id is not none
      some(:released(_)) | some(:declined(_)) => entry?.adviser_id is none
      else => true
    })

  kept = tx.keeps_rule("only an adviser asks for a detail, and only the asker answers", holds)
  proved require kept
}

// A request that stayed open would allow a release that nobody is asking for any more.
pub fn requests_end(before: State, after: State, edit tx: Tx) {
  none_on_closed = after.questions.all_new_values(
    before.questions,
    question => question.status is not :closed or question.requests.is_empty(),
    is_true => is_true,
  )

  holds = none_on_closed and after.entries.all_changes(before.entries, (key, _, entry) => {
    question = after.questions.get(key.0) else return false
    match entry?.event {
      some(:released(detail)) => not question.is_requested(detail.kind())
      some(:declined(kind)) => not question.is_requested(kind)
      some(:closed) => question.status is :closed and question.requests.is_empty()
      else => true
    }
  })

  kept = tx.keeps_rule("a request ends when it's answered or the question is closed", holds)
  proved require kept
}

// An answer ends every request about its detail, so there mustn't be a second.
pub fn requests_are_single(before: State, after: State, edit tx: Tx) {
  holds = after.questions.all_changes(before.questions, (id, _, _) => {
    DetailKind.all.all(kind => {
      open = requests_on(after, id).count(it => it.kind == kind)
      open <= 1 or open <= requests_on(before, id).count(it => it.kind == kind)
    })
  })

  kept = tx.keeps_rule("a question has at most one open request about each detail", holds)
  proved require kept
}

// ## Questions and desk notes

// As for a release, this five doesn't come from `min_crowd`.
pub fn new_questions_have_a_crowd(before: State, after: State, edit tx: Tx) {
  holds = after.questions.all_changes(before.questions, (_, old_question, _) => {
    old_question is not none or after.profiles.size() >= 5
  })

  kept = tx.keeps_rule("a new question could be from any of at least five", holds)
  proved require kept
}

pub fn questions_are_kept(before: State, after: State, edit tx: Tx) {
  holds = after.questions.all_changes(before.questions, (_, old_question, question) => {
    was = old_question else return true
    now = question else return false
    (now.id, now.topic, now.subject, now.asked_on) == (was.id, was.topic, was.subject, was.asked_on)
  })

  kept = tx.keeps_rule("a question is never reworded or removed", holds)
  proved require kept
}

pub fn only_its_parties_change_a_question(
  before: State,
  after: State,
  edit tx: Tx,
  caller: Reader,
) {
  holds = is_adviser(tx) or after.questions.all_changes(before.questions, (id, _, _) => {
    is_employee(tx) and asked_by(after, caller).has(id)
  })

  kept = tx.keeps_rule("only the asker and the advisers change a question", holds)
  proved require kept
}

// The desk shows the name of whoever has taken a question, so that must never be its asker.
pub fn takers_are_advisers(before: State, after: State, edit tx: Tx) {
  holds = after.questions.all_new_values(
    before.questions,
    question => question.adviser_id,
    adviser_id => adviser_id is none or (is_adviser(tx) and adviser_id == tx.user_id),
  )

  kept = tx.keeps_rule("a question only ever names an adviser who took it", holds)
  proved require kept
}

pub fn notes_are_only_added(before: State, after: State, edit tx: Tx) {
  holds = after.notes.all_changes(before.notes, (_, old_note, note) => {
    old_note is none and is_adviser(tx) and note?.adviser_id == tx.user_id
  })

  kept = tx.keeps_rule("advisers add desk notes, and nobody changes one", holds)
  proved require kept
}

// ## What several rules read

fn is_employee(tx: Tx) -> Bool { tx.role == Role.employee.rank() }
fn is_adviser(tx: Tx) -> Bool { tx.role == Role.adviser.rank() }
fn is_admin(tx: Tx) -> Bool { tx.role >= Role.admin.rank() }

fn released_on(db: State, id: Str) -> List<Detail> { db.questions.get(id)?.released else [] }

fn requests_on(db: State, id: Str) -> List<Request> { db.questions.get(id)?.requests else [] }

fn asked_by(db: State, caller: Reader) -> List<Text> {
  stored = db.asked.get(caller.owner) else return []
  stored.read(caller)?.ids else []
}
