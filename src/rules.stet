// What each of the rules in `State.rules` tests. `caller` opens the private rows of whoever is
// making the change, and nobody else's.
import server/private_rows { Reader }
import ./state { State }

// A person's list gains only questions that are new in this change, and loses none.
pub fn authors_are_fixed(before: State, after: State, caller: Reader) -> Bool {
  after.asked.all_changes(before.asked, (user_id, _, _) => {
    (old_ids, new_ids) = (asked_by(before, caller), asked_by(after, caller))
    user_id == caller.owner
      and old_ids.all(id => new_ids.has(id))
      and new_ids.all(
        id => old_ids.has(id) or (after.questions.has(id) and not before.questions.has(id))
      )
  })
}

pub fn speakers_are_genuine(before: State, after: State, caller: Reader, is_adviser: Bool) -> Bool {
  after.entries.all_changes(before.entries, (key, _, entry) => match entry?.adviser_id {
    some(adviser_id) => is_adviser and adviser_id == caller.owner
    none => asked_by(after, caller).has(key.0)
  })
}

pub fn closed_questions_are_quiet(before: State, after: State) -> Bool {
  after.entries.all_changes(before.entries, (key, _, entry) => {
    before.questions.get(key.0)?.status is not some(:closed) or entry?.event is some(:reopened)
  })
}

fn asked_by(db: State, caller: Reader) -> List<Text> {
  stored = db.asked.get(caller.owner) else return []
  stored.read(caller)?.ids else []
}
