// Reading a conversation and adding to it, which work the same way for the asker and the desk. The
// caller has already got the question from access.stet.
import calls
import time { Date }
import server/backend { ServerZone, Tx }
import ../share/conversations { Conversation, Event, Line }
import ../share/details { DetailKind }
import ./account
import ./naming
import ./state { Entry, Question, State }

const max_steps_in_a_row = 20

pub fn shown(db: State, question: Question) -> Conversation {
  claim every line in result.lines {
    db.entries.row((question.id, line.position)) is some(entry)
      and naming.shown_event(db, entry.event) == line.event
      and entry.day == line.day
  }

  lines = db.entries.all().under(question.id).to_list().map(((key, entry)) => Line {
    position: key.1,
    day: entry.day,
    adviser: entry.adviser_id.map(id => account.name_of(db, id)),
    event: naming.shown_event(db, entry.event),
  })

  Question { topic, subject, asked_on, status, .. } = question
  released = naming.shown_details(db, question.released)
  Conversation { topic, subject, asked_on, status, released, lines }
}

// Only the day is saved. The time could show who was at their computer, or that two questions were
// written together.
pub fn today(zone: ServerZone, now: Moment) -> Date { zone.to_local(now).date }

pub fn by_asker(zone: ServerZone, tx: Tx, take event: Event) -> Entry {
  Entry { day: today(zone, tx.now), adviser_id: none, event }
}

pub fn by_adviser(zone: ServerZone, tx: Tx, take event: Event) -> Entry {
  Entry { day: today(zone, tx.now), adviser_id: tx.user_id, event }
}

// Adds to the conversation, and saves the question as that leaves it.
pub fn record(edit db: State, take question: Question, entry: Entry) {
  check_status(question, entry.event)
  if entry.adviser_id is none { check_askers_turn(db, question, entry.event) }
  db.entries.insert((question.id, question.entry_count), entry)
  apply(edit question, entry)
  db.questions.put(question.id, question)
}

fn check_status(question: Question, event: Event) {
  if event is :reopened {
    if question.status is not :closed { fail calls.invalid("This question is already open.") }
  } else if question.status is :closed {
    fail calls.invalid("This question has been closed. Reopen it to go on.")
  }
}

// This never refuses to reopen, so a question that has to wait can always be put back on the desk.
fn check_askers_turn(db: State, question: Question, event: Event) {
  has_room = question.entry_count < max_steps_in_a_row
    or db.is_answered_since(question, question.entry_count - max_steps_in_a_row)

  if not has_room and event is :wrote(_) | :closed {
    fail calls.invalid(
      "You've added to this question {max_steps_in_a_row} times in a row. You can go on once an adviser has answered."
    )
  }
}

fn apply(edit question: Question, entry: Entry) {
  claim entry.event is :requested(_) or every kind: DetailKind {
    question.requests.count(it => it.kind == kind)
      <= (old question.requests).count(it => it.kind == kind)
  }

  question.entry_count += 1
  question.active_on = entry.day
  if question.adviser_id is none { question.adviser_id = entry.adviser_id }
  question.status = if entry.adviser_id is none { :with_desk } else { :with_asker }
  match entry.event {
    :wrote(_) => {}
    :requested(request) => question.requests.push(request)
    :declined(kind) => question.requests.retain(it => it.kind != kind)
    :released(detail) => {
      question.requests.retain(it => it.kind != detail.kind())
      question.released.push(detail)
    }
    :closed => {
      question.requests.clear()
      question.status = :closed
    }
    :reopened => question.status = :with_desk
  }
}
