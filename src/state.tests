// These tests break each rule in `State.rules` on purpose. The mutations never do, so nothing else
// would notice if a rule were weakened or removed.
import time { YearMonth }
import ./crowd { Profile }

fn enroll(edit db: State, id: Str, department: Str, site: Str) {
  started = YearMonth { year: 2020, month: 1 }
  db.profiles.put(id, Private(id, Profile { department, site, started }))
}

// Five people are in Sales and five are in Leeds, but only four are in both.
fn sample_state() -> State {
  var db = State {}
  for id in ["ann", "bo", "cy", "di"] { enroll(edit db, id, "Sales", "Leeds") }
  enroll(edit db, "ed", "Sales", "York")
  enroll(edit db, "flo", "Finance", "Leeds")
  db
}

table role_of(user_id: Str) -> Role {
  "admin"   => :admin
  "adviser" => :adviser
  else      => :employee
}

// Returns the name of the first rule that this edit breaks.
fn broken_by(user_id: Str, make_edit: fn(edit State)) -> Text? {
  before = sample_state()
  var after = copy before
  var tx = saved_state.fake_tx(user_id, Moment.epoch(), role_of(user_id).rank())
  make_edit(edit after)
  saved_state.run_rules(before, after, edit tx)
  tx.broken_rule.map(error => "{error.text()}")
}

test "only an administrator can set someone else's name" {
  expect broken_by(each("ann", "admin"), db => db.names.put("ann", "Ann")) is none
  expect broken_by(each("bo", "adviser"), db => db.names.put("ann", "Ann")) is not none
}

test "only an administrator changes the departments and sites" {
  user_id = each("ann", "adviser", "admin")
  broken = broken_by(user_id, db => db.choices.put(("sites", "hull"), "Hull"))
  expect (broken is none) == (user_id == "admin")
}

test "nobody writes someone else's profile" {
  rule = "nobody writes someone else's profile"
  expect broken_by(each("bo", "admin"), db => enroll(edit db, "ann", "Sales", "York")) == rule
  expect broken_by(each("bo", "adviser"), db => db.profiles.remove("ann")) == rule
  expect broken_by(each("ann", "admin"), db => db.profiles.remove("ann")) is none
}

test "only an active employee enrolls" {
  expect broken_by("stranger", db => enroll(edit db, "stranger", "Sales", "York"))
    == "only an active employee enrolls"
}
