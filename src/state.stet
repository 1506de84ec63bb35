// What the server saves, and the rules that it follows. Rows are held in memory, and each change is
// synced to a log on disk before the reply is sent.
import time { Date }
import server/members
import server/private_rows { Private }
import server/saved_state
import server/store
import ../share/conversations { Event, Message, Request, Status, Subject, Topic }
import ../share/details { Detail, DetailKind }
import ../share/sessions
import ./crowd
import ./roles { Role }
import ./rules

// A form shows the message that follows each `where`.
pub type UserName = Text
  where not it.is_blank() and it.char_count() <= 100, "Enter a name of up to 100 characters."

pub type ChoiceName = Text
  where not it.is_blank() and it.char_count() <= 60, "Enter a name of up to 60 characters."

// The departments or sites that have one name, whose holder is last. `listings` counts the times
// that the name has been listed.
pub data Spelling { ids: List<Text>, listings: Int = 0 }

// Neither a question nor its entries say who asked it. `adviser_id` is whoever has taken it, and
// `requests` are those that the asker has yet to answer.
pub data Question {
  id: Text,
  topic: Topic,
  subject: Subject,
  asked_on: Date,
  active_on: Date,
  status: Status = :with_desk,
  adviser_id: Text? = none,
  requests: List<Request> = [],
  released: List<Detail> = [],
  entry_count: Int = 0,
}

pub fn Question.is_requested(self, kind: DetailKind) -> Bool {
  @requests.any(it => it.kind == kind)
}

// Whether an open request is for this: an exact detail, or an answer to that very check.
pub fn Question.asks_for(self, detail: Detail) -> Bool {
  @requests.any(it => it.kind == detail.kind() and it.check == detail.check())
}

// One step in a conversation. `adviser_id` is none if it was the asker's.
pub data Entry { day: Date, adviser_id: Text?, event: Event }

pub data DeskNote { day: Date, adviser_id: Text, text: Message }

// The only link between a person and their questions. The oldest is first.
pub data Asked { ids: List<Text> = [], entries_read: Map<Text, Int> = Map() }

pub type State {
  pub names: store.Table<Text, UserName> = store.Table(),  // by account id

  // The departments and sites. naming.stet keeps these three in step, and shows what they hold.
  pub choices: store.Table<(Text, Text), ChoiceName> = store.Table(),
  pub spellings: store.Table<(Text, Text), Spelling> = store.Table(),
  pub choice_names: store.Table<(Text, Text), ChoiceName> = store.Table(),

  pub profiles: crowd.Profiles = store.Table(),
  pub asked: store.Table<Text, Private<Asked>> = store.Table(),  // by account id

  pub questions: store.Table<Text, Question> = store.Table(),      // by id
  pub entries: store.Table<(Text, Int), Entry> = store.Table(),    // by question and position
  pub notes: store.Table<(Text, Text), DeskNote> = store.Table(),  // by question and id
}

pub State is store.Tables

// Whether an adviser has taken any of the question's steps from this position on.
pub fn State.is_answered_since(self, question: Question, first: Int) -> Bool {
  claim result == any position in first..question.entry_count {
    @entries.row((question.id, position))?.adviser_id is not none
  }

  for position in first..question.entry_count {
    if @entries.get((question.id, position))?.adviser_id is not none { return true }
  }

  false
}

pub const database = saved_state.Database<State>.new()

// Users sign in with an email address that they've shown is theirs. Their session is in a cookie.
pub const store_options: saved_state.Options = saved_state.Options {
  members: members.Options {
    token_transport: :cookie,
    idle_timeout: sessions.idle_timeout,
    lifetime: sessions.lifetime,
    names: :confirmed_emails,
    // So that an admin who leaves can be removed by another.
    top_role: Role.admin.rank(),
  },
}

pub State is saved_state.Stored {
  keeps_members = true
  keeps_jobs = true
  staff_role = Role.admin.rank()  // The lowest rank for an export that takes `Staff`.

  // These run after every change, which isn't saved if one is broken. rules.stet spells them out.
  fn rules(before: State, after: State, edit tx: saved_state.Tx) {
    // A new table won't compile until it's listed here, as a reminder to give it rules.
    State {
      names: _,
      choices: _,
      spellings: _,
      choice_names: _,
      profiles: _,
      asked: _,
      questions: _,
      entries: _,
      notes: _,
    } = after

    // A function only hands its helpers' `proved require` lines on to its callers if it has one of
    // its own. So this one is what has each mutation prove the rules below.
    caller = private_rows.read_as(tx.user_id)
    proved require caller.owner == tx.user_id

    // Accounts, lists and profiles
    rules.only_admins_name_others(before, after, edit tx)
    rules.only_admins_change_choices(before, after, edit tx)
    rules.profiles_are_their_owners(before, after, edit tx)
    rules.only_employees_enroll(before, after, edit tx)
    rules.only_employees_stay_enrolled(after, edit tx)

    // Conversations
    rules.authors_are_fixed(before, after, edit tx, caller)
    rules.speakers_are_genuine(before, after, edit tx, caller)
    rules.entries_are_final(before, after, edit tx)
    rules.closed_questions_are_quiet(before, after, edit tx)
    rules.askers_wait_their_turn(before, after, edit tx)
    rules.days_are_today(before, after, edit tx)

    // Details
    rules.releases_leave_a_crowd(before, after, edit tx)
    rules.releases_are_final(before, after, edit tx)
    rules.releases_are_the_askers(before, after, edit tx, caller)
    rules.service_is_current(before, after, edit tx)
    rules.answers_expose_nobody_else(before, after, edit tx)
    rules.releases_are_all_listed(before, after, edit tx)
    rules.requests_are_the_advisers(before, after, edit tx)
    rules.requests_end(before, after, edit tx)
    rules.requests_are_single(before, after, edit tx)

    // Questions and desk notes
    rules.new_questions_have_a_crowd(before, after, edit tx)
    rules.questions_are_kept(before, after, edit tx)
    rules.only_its_parties_change_a_question(before, after, edit tx, caller)
    rules.takers_are_advisers(before, after, edit tx)
    rules.notes_are_only_added(before, after, edit tx)
  }
}

pub fn is_active_employee(tx: saved_state.Tx, id: Str) -> Bool {
  tx.members.get(id) is some(member) and member.role == Role.employee.rank() and not member.disabled
}
