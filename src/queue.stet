// The advisers' list of questions.
import fields
import text_search
import time { Date }
import extra/data_table { Query, ServerPage }
import server/backend { User }
import ../share/conversations { Status, Topic }
import ./access
import ./account
import ./naming
import ./state { Question, State }

// `adviser` is "" if nobody has taken it, and `shared` has the details that have been released.
pub data Row {
  key id: Text,
  subject: Text,
  topic: Topic,
  shared: Text,
  adviser: Text,
  asked_on: Date,
  active_on: Date,
}

pub Row is fields.Fields

// `counts` has the number of questions with each status, in the order of `Status.all`.
pub data Queue { page: ServerPage<Row>, counts: List<Int> }

export query list(user: User, db: State, status: Status, query: Query) -> Queue {
  questions = access.desk_questions(db, user)
  words = query.search_words()
  rows = questions
    .filter(question => question.status == status and passes_filters(question, user, query))
    .map(question => row_of(db, question))
    .filter(
      row => words.all(word => text_search.contains("{row.id} {row.subject} {row.shared}", word))
    )

  Queue {
    page: query.page_of(sorted(rows, query.order(status.default_sort()))),
    counts: Status.all.map(counted => questions.count(question => question.status == counted)),
  }
}

fn passes_filters(question: Question, user: User, query: Query) -> Bool {
  handler = match question.adviser_id {
    none => "nobody"
    some(id) => if id == user.id { "me" } else { "colleague" }
  }

  is_chosen(query, "topic", question.topic.name) and is_chosen(query, "adviser", handler)
}

fn is_chosen(query: Query, field: Str, value: Str) -> Bool {
  chosen = query.filter_values(field)
  chosen.is_empty() or chosen.has(value)
}

fn row_of(db: State, question: Question) -> Row {
  Question { id, subject, topic, asked_on, active_on, .. } = question

  // An answer may have a comma of its own.
  separator = if question.released.any(it => it.check() is not none) { "; " } else { ", " }
  shared = question.released.map(detail => naming.shown_detail(db, detail).text()).join(separator)
  adviser = question.adviser_id.map(it => account.name_of(db, it)) else ""
  Row { id, subject, topic, shared, adviser, asked_on, active_on }
}

// Ties go by the ids, which are random, so the order doesn't show which questions came together.
fn sorted(take rows: List<Row>, order: data_table.Sort) -> List<Row> {
  match order.field {
    "subject" => rows.sort_by(row => text_search.fold(row.subject))
    "topic" => rows.sort_by(row => row.topic.label)
    "adviser" => rows.sort_by(row => text_search.fold(row.adviser))
    "active_on" => rows.sort_by(row => row.active_on)
    else => rows.sort_by(row => row.asked_on)
  }

  if order.is_descending { rows.reverse() }
  rows
}
