// These tests break each rule in `State.rules` on purpose. The mutations never do, so nothing else
// would notice if a rule were weakened or removed.
import time { YearMonth }
import ./crowd { Profile }

fn enroll(edit db: State, id: Str, department: Str, site: Str) {
  started = YearMonth { year: 2020, month: 1 }
  db.profiles.put(id, Private(id, Profile { department, site, started }))
}

const day = Date { year: 2027, month: 3, day: 1 }

fn set_asked(edit db: State, user_id: Str, take ids: List<Text>) {
  db.asked.put(user_id, Private(user_id, Asked { ids }))
}

fn add_question(edit db: State, id: Str, status: Status = :with_desk) {
  db.questions.put(id, Question {
    id,
    topic: :pay,
    subject: "Pay",
    asked_on: day,
    active_on: day,
    status,
  })
}

fn hello_from(take adviser_id: Text?) -> Entry { Entry { day, adviser_id, event: :wrote("Hello") } }

// Five people are in Sales and five are in Leeds, but only four are in both. Ann has two questions.
// On the open one, she has released her length of service, and been asked for the other two
// details.
fn sample_state() -> State {
  var db = State {}
  for id in ["ann", "bo", "cy", "di"] { enroll(edit db, id, "Sales", "Leeds") }
  enroll(edit db, "ed", "Sales", "York")
  enroll(edit db, "flo", "Finance", "Leeds")
  add_question(edit db, "open")
  add_question(edit db, "closed", :closed)
  set_asked(edit db, "ann", ["open", "closed"])
  db.entries.put(("open", 0), hello_from(none))
  release(edit db, :service(:six_to_nine, day.year_month()))
  edit_question(edit db, question => {
    question.requests = [DetailKind.department, :site].map(kind => Request { kind, reason: "Why" })
  })

  db
}

fn edit_question(edit db: State, change: fn(edit Question)) {
  _ = db.questions.update("open", change)
}

fn release(edit db: State, detail: Detail) {
  edit_question(edit db, question => question.released.push(detail))
}

// Leaves open just the requests that these would answer.
fn request_only(edit db: State, wanted: [Detail]) {
  edit_question(edit db, question => {
    question.requests =
      wanted.map(it => Request { kind: it.kind(), reason: "Why", check: it.check() })
  })
}

fn add_entry(edit db: State, take adviser_id: Text?, take event: Event) {
  db.entries.put(("open", 1), Entry { day, adviser_id, event })
}

table role_of(user_id: Str) -> Role {
  "admin"   => :admin
  "adviser" => :adviser
  else      => :employee
}

// Returns the name of the first rule that this edit breaks.
fn broken_by(user_id: Str, before: State = sample_state(), make_edit: fn(edit State)) -> Text? {
  var after = copy before
  var tx = saved_state.fake_tx(user_id, day.start_of_day(), role_of(user_id).rank())
  make_edit(edit after)
  saved_state.run_rules(before, after, edit tx)
  tx.broken_rule.map(error => "{error.text()}")
}

test "only an administrator can set someone else's name" {
  expect broken_by(each("ann", "admin"), db => db.names.put("ann", "Ann")) is none
  expect broken_by(each("bo", "adviser"), db => db.names.put("ann", "Ann")) is not none
}

test "only an administrator changes the departments and sites" {
  user_id = each("ann", "adviser", "admin")
  for broken in [
    broken_by(user_id, db => db.choices.put(("sites", "hull"), "Hull")),
    broken_by(user_id, db => db.spellings.put(("sites", "Hull"), Spelling { ids: ["Leeds"] })),
    broken_by(user_id, db => db.choice_names.put(("sites", "Leeds"), "Hull")),
  ] {
    expect (broken is none) == (user_id == "admin")
  }
}

test "nobody writes someone else's profile" {
  rule = "nobody writes someone else's profile"
  expect broken_by(each("bo", "admin"), db => enroll(edit db, "ann", "Sales", "York")) == rule
  expect broken_by(each("bo", "adviser"), db => db.profiles.remove("ann")) == rule
  expect broken_by(each("ann", "admin"), db => db.profiles.remove("ann")) is none
}

test "only an active employee enrolls" {
  expect broken_by("stranger", db => enroll(edit db, "stranger", "Sales", "York"))
    == "only an active employee enrolls"
}

test "a profile doesn't outlast its owner's being an active employee" {
  var tx = saved_state.fake_tx("admin", day.start_of_day(), Role.admin.rank())
  id = members.add_account(edit tx, "ann@example.com", members.no_password(), database).id
  var before = State {}
  enroll(edit before, id, "Sales", "Leeds")

  if each(none, some(Role.adviser), some(Role.admin)) is some(role) {
    members.set_role(edit tx, id, role.rank(), members.allowed_by_app(), database)
  } else {
    members.disable(edit tx, id, members.allowed_by_app(), database)
  }

  saved_state.run_rules(before, State {}, edit tx)
  expect tx.broken_rule is none
  saved_state.run_rules(before, before, edit tx)
  expect tx.broken_rule.map(error => "{error.text()}") == "only an active employee stays enrolled"
}

test "nobody makes someone else's question their own" {
  rule = "nobody makes someone else's question their own"
  expect broken_by("bo", db => set_asked(edit db, "bo", [each("open", "yet-to-come")])) == rule
  expect broken_by(each("ann", "admin"), db => db.asked.remove("ann")) == rule
  author = each("bo", "cy")
  broken = broken_by("bo", db => {
    add_question(edit db, "new")
    set_asked(edit db, author, ["new"])
  })

  expect (broken is none) == (author == "bo")
}

test "only the asker and the advisers write, each as themselves" {
  user_id = each("ann", "bo", "adviser", "admin")
  as_asker = broken_by(user_id, db => db.entries.put(("open", 1), hello_from(none)))
  expect (as_asker is none) == (user_id == "ann")
  as_adviser = broken_by(user_id, db => db.entries.put(("open", 1), hello_from(user_id)))
  expect (as_adviser is none) == (user_id == "adviser")
  expect broken_by(user_id, db => db.entries.put(("open", 1), hello_from("other"))) is not none
}

test "what has been said is never changed" {
  rule = "what has been said is never changed"
  expect broken_by("ann", db => db.entries.remove(("open", 0))) == rule
  expect broken_by("adviser", db => db.entries.put(("open", 0), hello_from("adviser"))) == rule
}

test "nothing is said on a closed question" {
  expect broken_by("ann", db => db.entries.put(("closed", 0), hello_from(none))) is not none
  reopening = Entry { day, adviser_id: none, event: :reopened }
  expect broken_by("ann", db => db.entries.put(("closed", 0), reopening)) is none
}

test "an asker adds only so much before an adviser answers" {
  var before = sample_state()
  in_a_row = each(19, 20)
  before.entries.put(("open", 1), hello_from("adviser"))
  next = in_a_row + 2
  for position in 2..next { before.entries.put(("open", position), hello_from(none)) }
  edit_question(edit before, question => question.entry_count = next)

  (event, can_repeat) = each(
    (Event.wrote("Hello"), true),
    (Event.closed, true),
    (Event.reopened, true),
    (Event.declined(:service), true),
    (Event.declined(:site), false),
  )

  broken = broken_by("ann", before: before, db => {
    db.entries.put(("open", next), Entry { day, adviser_id: none, event })
    edit_question(edit db, question => question.requests.clear())
    if event is :closed {
      edit_question(edit db, question => question.status = :closed)
    }
  })

  rule = "an asker adds only so much before an adviser answers"
  expect broken == if in_a_row == 20 and can_repeat { some(rule) } else { none }
}

test "an asker can't add more than that in one change" {
  broken = broken_by("ann", db => {
    for position in 1..=20 { db.entries.put(("open", position), hello_from(none)) }
  })

  expect broken == "an asker adds only so much before an adviser answers"
}

test "what's new is dated today" {
  (days_later, is_allowed) = each((-2, false), (-1, true), (1, true), (2, false))
  other_day = day.plus_days(days_later) else panic("not a date")
  expected = if is_allowed { none } else { some("what's new is dated today") }
  entry = Entry { ..hello_from(none), day: other_day }
  expect broken_by("ann", db => db.entries.put(("open", 1), entry)) == expected

  (asked_on, active_on) = each((day, other_day), (other_day, day))
  broken = broken_by("bo", db => {
    db.questions.put("new", Question {
      id: "new",
      topic: :pay,
      subject: "Pay",
      asked_on,
      active_on,
    })

    set_asked(edit db, "bo", ["new"])
  })

  expect broken == expected
}

test "a release leaves a crowd of at least five" {
  expect broken_by("ann", db => release(edit db, each(Detail.site("Leeds"), :department("Sales"))))
    is none
  both = broken_by("ann", db => {
    release(edit db, :site("Leeds"))
    release(edit db, :department("Sales"))
  })

  expect both == "a release leaves a crowd of at least five"
}

test "a released detail is never changed" {
  expect broken_by("ann", db => add_question(edit db, "open"))
    == "a released detail is never changed"
}

test "only the asker releases a detail, on request and from their profile" {
  rule = "only the asker releases a detail, on request and from their profile"
  expect broken_by(each("bo", "adviser", "admin"), db => release(edit db, :site("Leeds"))) == rule
  not_requested = Detail.service(:under_one, YearMonth { year: 2020, month: 1 })
  expect broken_by("ann", db => release(edit db, not_requested)) == rule

  var moved = sample_state()
  enroll(edit moved, "ann", "Sales", "York")
  enroll(edit moved, "gus", "Sales", "Leeds")
  expect broken_by("ann", before: moved, db => release(edit db, :site("Leeds"))) == rule
}

test "a length of service is for the month of its release" {
  // Each of these fits all six people.
  (month, started) = (day.year_month(), YearMonth { year: 2020, month: 1 })
  (current, at_start) = each(
    (Detail.service(:six_to_nine, month), Detail.service(:under_one, started)),
    (Detail.served(:months(1), true, month), Detail.served(:months(1), false, started)),
  )

  var before = sample_state()
  edit_question(edit before, question => question.released = [])
  request_only(edit before, [current])
  expect broken_by("ann", before: before, db => release(edit db, current)) is none
  expect broken_by("ann", before: before, db => release(edit db, at_start))
    == "a length of service is for the month of its release"

  edit_question(edit before, question => question.active_on = started.first_day())
  expect broken_by("ann", before: before, db => release(edit db, at_start))
    == "what's new is dated today"
}

test "a request releases only what it asks for, and only the asker's own answer" {
  rule = "only the asker releases a detail, on request and from their profile"
  var before = sample_state()
  for i in 0..5 { enroll(edit before, "york-{i}", "Sales", "York") }
  possible = [Detail.site("Leeds"), :site_in(["Leeds"], true), :site_in(["York"], false)]
  (wanted, given) = (each(possible), each(possible))
  request_only(edit before, [wanted])
  broken = broken_by("ann", before: before, db => release(edit db, given))
  expect broken == if given == wanted { none } else { some(rule) }
  if wanted.opposite() is some(untrue) {
    expect broken_by("ann", before: before, db => release(edit db, untrue)) == rule
  }
}

test "an answer leaves nobody, or at least five, with the other answer" {
  rule = "an answer leaves nobody, or at least five, with the other answer"
  (in_legal, not_legal) = (each(0, 1, 4, 5), Detail.department_in(["Legal"], false))
  var before = sample_state()
  for i in 0..in_legal { enroll(edit before, "legal-{i}", "Legal", "York") }
  request_only(edit before, [not_legal, :site("Leeds")])
  broken = broken_by("ann", before: before, db => release(edit db, not_legal))
  expect broken == if in_legal is 1 | 4 { some(rule) } else { none }

  // Nobody from Legal is in Leeds, so they don't count once that has been released.
  var in_leeds = copy before
  release(edit in_leeds, :site("Leeds"))
  expect broken_by("ann", before: in_leeds, db => release(edit db, not_legal)) is none
  both = broken_by("ann", before: before, db => {
    release(edit db, :site("Leeds"))
    release(edit db, not_legal)
  })

  expect both == rule
}

test "a conversation shows only the details that were released" {
  entry = Entry { day, adviser_id: none, event: :released(:site("Leeds")) }
  expect broken_by("ann", db => db.entries.put(("open", 1), entry))
    == "a conversation shows only the details that were released"
}

test "only an adviser asks for a detail, and only the asker answers" {
  rule = "only an adviser asks for a detail, and only the asker answers"
  request = Request { kind: :service, reason: "Why" }
  user_id = each("ann", "bo", "adviser", "admin")
  broken = broken_by(user_id, db => edit_question(edit db, it => it.requests.push(request)))
  expect broken == if user_id == "adviser" { none } else { some(rule) }

  expect broken_by("adviser", db => add_entry(edit db, "adviser", :requested(request))) is none
  expect broken_by("ann", db => add_entry(edit db, none, :requested(request))) == rule
  answer = each(Event.declined(:service), :released(:service(:six_to_nine, day.year_month())))
  expect broken_by("ann", db => add_entry(edit db, none, answer)) is none
  expect broken_by("adviser", db => add_entry(edit db, "adviser", answer)) == rule
}

test "a request ends when it's answered or the question is closed" {
  event = each(Event.declined(:site), :released(:site("Leeds")), :closed)
  is_ended = each(true, false)
  broken = broken_by("ann", db => {
    add_entry(edit db, none, event)
    if event is :released(detail) { release(edit db, detail) }
    if event is :closed { edit_question(edit db, it => it.status = :closed) }
    if is_ended { edit_question(edit db, it => it.requests.clear()) }
  })

  expect (broken is none) == is_ended
  expect broken_by("adviser", db => edit_question(edit db, it => it.status = :closed))
    == "a request ends when it's answered or the question is closed"
}

test "a question has at most one open request about each detail" {
  check = each(details.Check.site(["Leeds"]), :service(:years(2)))
  request = Request { kind: check.kind(), reason: "Why", check }
  broken = broken_by("adviser", db => edit_question(edit db, it => it.requests.push(request)))
  rule = "a question has at most one open request about each detail"
  expect broken == if check is :site(_) { some(rule) } else { none }
}

test "a new question could be from any of at least five" {
  var before = sample_state()
  enrolled = each(1, 4, 5, 6)
  for id in ["bo", "cy", "di", "ed", "flo"][enrolled - 1..] { before.profiles.remove(id) }
  broken = broken_by("ann", before: before, db => {
    add_question(edit db, "new")
    set_asked(edit db, "ann", ["open", "closed", "new"])
  })

  rule = "a new question could be from any of at least five"
  expect broken == if enrolled < 5 { some(rule) } else { none }
  expect broken_by("ann", before: before, db => edit_question(edit db, it => it.entry_count += 1))
    is none
}

test "a question is never reworded or removed" {
  (rule, user_id) = ("a question is never reworded or removed", each("ann", "adviser"))
  expect broken_by(user_id, db => db.questions.remove("closed")) == rule
  expect broken_by(user_id, db => edit_question(edit db, it => it.id = "closed")) == rule
  expect broken_by(user_id, db => edit_question(edit db, it => it.topic = :leave)) == rule
  expect broken_by(user_id, db => edit_question(edit db, it => it.subject = "Ann's pay")) == rule
  expect broken_by(user_id, db => edit_question(edit db, it => it.asked_on = day.with_day(2)))
    == rule
}

test "only the asker and the advisers change a question" {
  user_id = each("ann", "bo", "adviser", "admin")
  broken = broken_by(user_id, db => edit_question(edit db, it => it.status = :with_asker))
  expect (broken is none) == (user_id is "ann" | "adviser")

  // They asked it before they joined the office.
  var promoted = sample_state()
  set_asked(edit promoted, "admin", ["open"])
  expect broken_by(
    "admin",
    before: promoted,
    db => edit_question(edit db, it => it.status = :with_asker),
  ) == "only the asker and the advisers change a question"
}

test "a question only ever names an adviser who took it" {
  (user_id, named) = (each("ann", "adviser"), each("ann", "adviser"))
  broken = broken_by(user_id, db => edit_question(edit db, it => it.adviser_id = named))
  expect (broken is none) == (user_id == "adviser" and named == "adviser")
}

test "advisers add desk notes, and nobody changes one" {
  user_id = each("ann", "adviser", "admin")
  note = DeskNote { day, adviser_id: each(user_id, "other"), text: "Ask payroll." }
  broken = broken_by(user_id, db => db.notes.put(("open", "1"), note))
  expect (broken is none) == (note.adviser_id == "adviser")

  var noted = sample_state()
  noted.notes.put(("open", "1"), note)
  expect broken_by(user_id, before: noted, db => db.notes.remove(("open", "1"))) is not none
}
