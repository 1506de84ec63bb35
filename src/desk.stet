// What an adviser does with one question. Nothing here reads a profile, or who asked.
import calls { Seen }
import time { Date }
import server/backend { ServerZone, Tx, User }
import ../share/conversations { Conversation, Event, Message, Reason, Request }
import ../share/details { Check, DetailKind, Names, may_ask_exactly, may_check }
import ./access
import ./account
import ./conversation { by_adviser, today }
import ./naming { ChoiceList }
import ./organization { Choices }
import ./state { DeskNote, Question, State }

// Who has taken a question.
pub type Handler = nobody | me | colleague(name: Text)

pub data Note { day: Date, adviser: Text, text: Text }

pub data DeskQuestion {
  conversation: Conversation,
  requested: List<DetailKind>,
  handler: Handler,
  notes: List<Note>,
}

export query one(user: User, db: State, id: Text) -> DeskQuestion {
  question = access.desk_question(db, user, id)
  DeskQuestion {
    conversation: conversation.shown(db, question),
    requested: question.requests.map(request => request.kind),
    handler: handler_of(db, user, question),
    notes: access.desk_notes(db, user, id).map(note => Note {
      day: note.day,
      adviser: account.name_of(db, note.adviser_id),
      text: note.text,
    }),
  }
}

// The names that a check can pick from.
export query choices(user: User, db: State) -> Choices { access.desk_choices(db, user) }

export mutation reply(
  user: User,
  edit db: State,
  edit tx: Tx,
  zone: ServerZone,
  id: Text,
  message: Message,
) {
  question = access.desk_question(db, user, id)
  conversation.record(edit db, question, by_adviser(zone, tx, :wrote(message)))
}

export mutation request_detail(
  user: User,
  edit db: State,
  edit tx: Tx,
  zone: ServerZone,
  id: Text,
  kind: DetailKind,
  reason: Reason,
) {
  send_request(user, edit db, tx, zone, id, Request { kind, reason })
}

export mutation request_check(
  user: User,
  edit db: State,
  edit tx: Tx,
  zone: ServerZone,
  id: Text,
  check: Check,
  reason: Reason,
) {
  send_request(user, edit db, tx, zone, id, Request { kind: check.kind(), reason, check })
}

// This works whatever the answer is, and even if sharing it would be blocked. A refusal would show
// that the asker stands out.
fn send_request(user: User, edit db: State, tx: Tx, zone: ServerZone, id: Str, request: Request) {
  question = access.desk_question(db, user, id)
  check_may_request(question, request)
  saved = Request { ..request, check: request.check.map(check => with_ids(db, check)) }
  conversation.record(edit db, question, by_adviser(zone, tx, :requested(saved)))
}

fn check_may_request(question: Question, request: Request) {
  kind = request.kind
  is_unsettled = if request.check is none {
    may_ask_exactly(question.released, kind)
  } else {
    may_check(question.released, kind)
  }

  if not is_unsettled {
    fail calls.invalid("They've already shared their {kind.noun}.")
  }

  if question.is_requested(kind) {
    fail calls.invalid("They've already been asked for their {kind.noun}.")
  }
}

fn with_ids(db: State, check: Check) -> Check {
  match check {
    :department(names) => :department(picked_from(db, :departments, names))
    :site(names) => :site(picked_from(db, :sites, names))
    :service(_) => check
  }
}

// Returns the ids of these names, without repeats.
fn picked_from(db: State, list: ChoiceList, names: Names) -> Names {
  claim succeeds == every name in names { naming.listed_id(db, list, name) is not none }

  found = names.map(name => naming.listed_id(db, list, name))
  if found.find_where(id => id is none) is some(at) {
    fail calls.invalid("“{names[at]}” isn't listed.")
  }

  without_repeats(found.filter_map(id => id))
}

fn without_repeats(ids: [Text]) -> Names {
  var distinct = List<Text>()
  for id in ids { _ = distinct.push_unique(id) }
  Names.of(distinct) else panic("there was at least one name")
}

// `seen` is how many lines the conversation had, so nobody closes it over one that they've missed.
export mutation set_closed(
  user: User,
  edit db: State,
  edit tx: Tx,
  zone: ServerZone,
  id: Text,
  seen: Seen<Int>,
  is_closed: Bool,
) {
  question = access.desk_question(db, user, id)
  seen.check_unchanged(question.entry_count)
  event: Event = if is_closed { :closed } else { :reopened }
  conversation.record(edit db, question, by_adviser(zone, tx, event))
}

// This leaves the question as it was, so the asker can't tell that there's a note.
export mutation add_note(
  user: User,
  edit db: State,
  edit tx: Tx,
  zone: ServerZone,
  id: Text,
  text: Message,
) {
  question = access.desk_question(db, user, id)
  note = DeskNote { day: today(zone, tx.now), adviser_id: user.id, text }
  db.notes.insert((question.id, tx.new_id()), note)
}

// Takes a question, even from a colleague, or hands it back for anyone to take.
export mutation set_taken(
  user: User,
  edit db: State,
  id: Text,
  seen: Seen<Handler>,
  is_taken: Bool,
) {
  var question = access.desk_question(db, user, id)
  seen.check_unchanged(handler_of(db, user, question))
  question.adviser_id = if is_taken { user.id } else { none }
  db.questions.put(id, question)
}

fn handler_of(db: State, user: User, question: Question) -> Handler {
  adviser_id = question.adviser_id else return :nobody
  if adviser_id == user.id { :me } else { :colleague(account.name_of(db, adviser_id)) }
}
