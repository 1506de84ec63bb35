// An employee's own questions. They know each by its number in their own list, and never get the
// desk's id for it. So nothing in their browser's history or a proxy's log matches the desk's.
import calls { Seen }
import codec
import time { Date }
import server/backend { Now, ServerZone, Tx, User }
import server/private_rows { Private }
import server/store
import ../share/conversations { Conversation, Event, Message, Status, Subject, Topic }
import ../share/details { Check, Detail, DetailKind, min_crowd }
import ./access
import ./conversation { by_asker, today }
import ./crowd
import ./disclosure { Offer }
import ./naming
import ./state { Question, State }

const max_questions_a_day = 10

pub data NewQuestion { topic: Topic, subject: Subject, message: Message }

pub data Summary {
  key number: Int,
  topic: Topic,
  subject: Text,
  active_on: Date,
  status: Status,
  released: List<Detail>,
  has_request: Bool,
  has_news: Bool,
}

// `offer` is none while the asker has no profile.
pub data OpenRequest { key kind: DetailKind, reason: Text, check: Check?, offer: Offer? }

// `crowd` is how many enrolled employees fit all that has been released so far.
pub data OwnQuestion {
  conversation: Conversation,
  crowd: Int,
  requests: List<OpenRequest>,
  has_news: Bool,
}

// Those that are open or have news come first, and then the most recently active.
export query mine(user: User, db: State) -> List<Summary> {
  asked = access.own_questions(db, user)
  var summaries = List<Summary>()
  for number in 1..=asked.ids.size {
    question = access.own_question(db, user, number)
    Question { topic, subject, active_on, status, released, requests, .. } = question
    summaries.push(Summary {
      number,
      topic,
      subject,
      active_on,
      status,
      released: naming.shown_details(db, released),
      has_request: not requests.is_empty(),
      has_news: is_unread(db, asked, question),
    })
  }

  summaries.sorted_by(it => (it.status is not :closed or it.has_news, it.active_on)).reversed()
}

export query one(user: User, db: State, now: Now, zone: ServerZone, number: Int) -> OwnQuestion {
  (question, profile) = (access.own_question(db, user, number), access.own_profile(db, user))
  month = today(zone, now).year_month()
  requests = question.requests.map(request => OpenRequest {
    kind: request.kind,
    reason: request.reason,
    check: naming.shown_request(db, request).check,
    offer: profile.map(
      asker => disclosure.offer(db, question, asker, request.kind, month).shown(db)
    ),
  })

  OwnQuestion {
    conversation: conversation.shown(db, question),
    crowd: crowd.size(db.profiles, question.released),
    requests,
    has_news: is_unread(db, access.own_questions(db, user), question),
  }
}

// Whether an adviser has done something since the asker last looked.
fn is_unread(db: State, asked: state.Asked, question: Question) -> Bool {
  db.is_answered_since(question, asked.entries_read.get(question.id) else 0)
}

// Returns the question's number.
export mutation ask(
  user: User,
  edit db: State,
  edit tx: Tx,
  zone: ServerZone,
  new: NewQuestion,
) -> Int {
  // The desk sees the id, so it has to come from a function that isn't told who is asking.
  claim if succeeds {
    any unused_id(_) returned id { db.questions.differs_only_at(old db.questions, id) }
  }

  _ = access.enrolled_profile(db, user)
  if db.profiles.size() < min_crowd {
    fail calls.invalid("That wasn't sent, since fewer than five employees are enrolled.")
  }

  var asked = access.own_questions(db, user)
  day = today(zone, tx.now)
  if asked.ids.count(id => db.questions.get(id)?.asked_on == day) >= max_questions_a_day {
    fail calls.invalid(
      "You've asked {max_questions_a_day} questions today. Add to one of those, or ask tomorrow."
    )
  }

  question = Question {
    id: unused_id(db.questions),
    topic: new.topic,
    subject: new.subject,
    asked_on: day,
    active_on: day,
  }

  asked.ids.push(question.id)
  db.asked.put(user.id, Private(user.id, asked))
  conversation.record(edit db, question, by_asker(zone, tx, :wrote(new.message)))
  asked.ids.size
}

// An id from `tx.new_id` would show the desk when the question was asked.
fn unused_id(questions: store.Table<Text, Question>) -> Text {
  claim never uses Clock
  claim not questions.has(result)

  loop {
    id = "{codec.hex(Random.bytes(2))}-{codec.hex(Random.bytes(2))}".upper_ascii()
    if not questions.has(id) { return id }
  }
}

export mutation write(
  user: User,
  edit db: State,
  edit tx: Tx,
  zone: ServerZone,
  number: Int,
  message: Message,
) {
  question = access.own_question(db, user, number)
  conversation.record(edit db, question, by_asker(zone, tx, :wrote(message)))
}

// `seen` is how many lines the conversation had, so nobody closes it over a reply that they've
// missed.
export mutation set_closed(
  user: User,
  edit db: State,
  edit tx: Tx,
  zone: ServerZone,
  number: Int,
  seen: Seen<Int>,
  is_closed: Bool,
) {
  question = access.own_question(db, user, number)
  seen.check_unchanged(question.entry_count)
  event: Event = if is_closed { :closed } else { :reopened }
  conversation.record(edit db, question, by_asker(zone, tx, event))
}

// This is saved in the asker's private row, so the desk doesn't learn when they read a reply.
export mutation mark_read(user: User, edit db: State, number: Int, line_count: Int) {
  question = access.own_question(db, user, number)
  var asked = access.own_questions(db, user)
  read_before = asked.entries_read.get(question.id) else 0
  asked.entries_read[question.id] = max(read_before, min(line_count, question.entry_count))
  db.asked.put(user.id, Private(user.id, asked))
}
