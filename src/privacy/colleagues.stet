// An employee is shown only their own questions. A proof can't compare two walks of a table that
// has changed, so these say where each part of an answer comes from.
part of privacy

import ../../share/conversations { Conversation }
import ../asking { OwnQuestion, Summary }
import ../state { Question }

pub fn question_is_their_own(
  db: State,
  user: User,
  now: Now,
  zone: ServerZone,
  number: Int,
) -> ProofOnly<Bool> fails nothing {
  claim result

  shown = asking.one(user, db, now, zone, number) catch _ { return proof_only(true) }
  proof_only(numbered(db, user, number) is some(question) and shows_only(db, question, shown))
}

pub fn list_is_their_own(db: State, user: User) -> ProofOnly<Bool> fails nothing {
  claim result

  summaries = asking.mine(user, db) catch _ { return proof_only(true) }
  proof_only(
    every summary in summaries {
      numbered(db, user, summary.number) is some(question) and summarizes(db, question, summary)
    }
  )
}

// This doesn't call `access.own_question`, or a slip there would change the rule with the code.
spec fn numbered(db: State, user: User, number: Int) -> Question? {
  asked = try access.own(user, try db.asked.row(user.id))
  id = try asked.ids.get(number - 1)
  question = try db.questions.row(id)
  if question.id == id { question } else { none }
}

spec fn shows_only(db: State, question: Question, shown: OwnQuestion) -> Bool {
  Conversation { topic, subject, asked_on, status, released, lines } = shown.conversation
  question == Question { ..question, topic, asked_on, status }
    and naming.are_shown_as(db, question.released, released)
    and subject == question.subject
    and shown.requests.all(
      it => question.requests.any(
        saved => saved.kind == it.kind
          and saved.reason == it.reason
          and naming.shown_request(db, saved).check == it.check
      )
    )
    and every line in lines {
      db.entries.row((question.id, line.position)) is some(entry)
        and naming.shown_event(db, entry.event) == line.event
        and entry.day == line.day
    }
}

spec fn summarizes(db: State, question: Question, summary: Summary) -> Bool {
  Summary { topic, subject, active_on, status, released, .. } = summary
  question == Question { ..question, topic, active_on, status }
    and naming.are_shown_as(db, question.released, released)
    and subject == question.subject
}
