// What the server saves, and the rules that it follows. Rows are held in memory, and each change is
// synced to a log on disk before the reply is sent.
import time { Date }
import server/members
import server/private_rows { Private }
import server/saved_state
import server/store
import ../share/conversations { Event, Message, Request, Status, Subject, Topic }
import ../share/details { Detail, DetailKind }
import ../share/sessions
import ./crowd
import ./roles { Role }
import ./rules

// A form shows the message that follows each `where`.
pub type UserName = Text
  where not it.is_blank() and it.char_count() <= 100, "Enter a name of up to 100 characters."

pub type ChoiceName = Text
  where not it.is_blank() and it.char_count() <= 60, "Enter a name of up to 60 characters."

// The departments or sites that have one name, whose holder is last. `listings` counts the times
// that the name has been listed.
pub data Spelling { ids: List<Text>, listings: Int = 0 }

// Neither a question nor its entries say who asked it. `adviser_id` is whoever has taken it, and
// `requests` are those that the asker has yet to answer.
pub data Question {
  id: Text,
  topic: Topic,
  subject: Subject,
  asked_on: Date,
  active_on: Date,
  status: Status = :with_desk,
  adviser_id: Text? = none,
  requests: List<Request> = [],
  released: List<Detail> = [],
  entry_count: Int = 0,
}

pub fn Question.is_requested(self, kind: DetailKind) -> Bool {
  @requests.any(it => it.kind == kind)
}

// Whether an open request is for this: an exact detail, or an answer to that very check.
pub fn Question.asks_for(self, detail: Detail) -> Bool {
  @requests.any(it => it.kind == detail.kind() and it.check == detail.check())
}

// One step in a conversation. `adviser_id` is none if it was the asker's.
pub data Entry { day: Date, adviser_id: Text?, event: Event }

pub data DeskNote { day: Date, adviser_id: Text, text: Message }

// The only link between a person and their questions. The oldest is first.
pub data Asked { ids: List<Text> = [], entries_read: Map<Text, Int> = Map() }

pub type State {
  pub names: store.Table<Text, UserName> = store.Table(),  // by account id

  // The departments and sites. naming.stet keeps these three in step, and shows what they hold.
  pub choices: store.Table<(Text, Text), ChoiceName> = store.Table(),
  pub spellings: store.Table<(Text, Text), Spelling> = store.Table(),
  pub choice_names: store.Table<(Text, Text), ChoiceName> = store.Table(),

  pub profiles: crowd.Profiles = store.Table(),
  pub asked: store.Table<Text, Private<Asked>> = store.Table(),  // by account id

  pub questions: store.Table<Text, Question> = store.Table(),      // by id
  pub entries: store.Table<(Text, Int), Entry> = store.Table(),    // by question and position
  pub notes: store.Table<(Text, Text), DeskNote> = store.Table(),  // by question and id
}

pub State is store.Tables

// Whether an adviser has taken any of the question's steps from this position on.
pub fn State.is_answered_since(self, question: Question, first: Int) -> Bool {
  claim result == any position in first..question.entry_count {
    @entries.row((question.id, position))?.adviser_id is not none
  }

  for position in first..question.entry_count {
    if @entries.get((question.id, position))?.adviser_id is not none { return true }
  }

  false
}

pub const database = saved_state.Database<State>.new()

// Users sign in with an email address that they've shown is theirs. Their session is in a cookie.
pub const store_options: saved_state.Options = saved_state.Options {
  members: members.Options {
    token_transport: :cookie,
    idle_timeout: sessions.idle_timeout,
    lifetime: sessions.lifetime,
    names: :confirmed_emails,
    // So that an admin who leaves can be removed by another.
    top_role: Role.admin.rank(),
  },
}

pub State is saved_state.Stored {
  keeps_members = true
  keeps_jobs = true
  staff_role = Role.admin.rank()  // The lowest rank for an export that takes `Staff`.

  // These run after every change, which isn't saved if one is broken. Each `proved require` also
  // has the prover show that no mutation can break that rule.
  fn rules(before: State, after: State, edit tx: saved_state.Tx) {
    State {
      names,
      choices,
      spellings,
      choice_names,
      profiles,
      asked: _,
      questions: _,
      entries,
      notes,
    } = after

    (is_adviser, is_admin) = (tx.role == Role.adviser.rank(), tx.role >= Role.admin.rank())
    is_employee = tx.role == Role.employee.rank()
    caller = private_rows.read_as(tx.user_id)

    // ## Accounts and profiles

    only_own_name = names.all_changes(before.names, (id, _, _) => id == tx.user_id or is_admin)
    tx.guard_rule("only an administrator can set someone else's name", only_own_name)

    only_admin = choices.all_changes(before.choices, (_, _, _) => is_admin)
      and spellings.all_changes(before.spellings, (_, _, _) => is_admin)
      and choice_names.all_changes(before.choice_names, (_, _, _) => is_admin)
    kept_choices =
      tx.keeps_rule("only an administrator changes the departments and sites", only_admin)
    proved require kept_choices

    only_own_profile = profiles.all_changes(before.profiles, (id, _, stored) => match stored {
      some(row) => id == tx.user_id and row.owner == id
      none => id == tx.user_id or is_admin
    })

    kept_profiles = tx.keeps_rule("nobody writes someone else's profile", only_own_profile)
    proved require kept_profiles

    only_employees = profiles.all_changes(before.profiles, (id, _, stored) => {
      stored is none or is_active_employee(tx, id)
    })

    kept_enrollment = tx.keeps_rule("only an active employee enrolls", only_employees)
    proved require kept_enrollment

    // A rule isn't told whom a change has disabled, so this looks at every account. Only an
    // administrator changes them.
    tx.guard_rule(
      "only an active employee stays enrolled",
      not is_admin
        or tx.members.list().items
          .all(it => is_active_employee(tx, it.id) or not profiles.has(it.id)),
    )

    // ## Conversations

    kept_authors = tx.keeps_rule(
      "nobody makes someone else's question their own",
      rules.authors_are_fixed(before, after, caller),
    )
    proved require kept_authors

    kept_speakers = tx.keeps_rule(
      "only the asker and the advisers write, each as themselves",
      rules.speakers_are_genuine(before, after, caller, is_adviser),
    )
    proved require kept_speakers

    kept_entries = tx.keeps_rule(
      "what has been said is never changed",
      entries.all_old_rows(before.entries, _ => false),
    )
    proved require kept_entries

    kept_closed = tx.keeps_rule(
      "nothing is said on a closed question",
      rules.closed_questions_are_quiet(before, after),
    )
    proved require kept_closed

    kept_turns = tx.keeps_rule(
      "an asker adds only so much before an adviser answers",
      rules.askers_wait_their_turn(before, after),
    )
    proved require kept_turns

    tx.guard_rule("what's new is dated today", rules.days_are_today(before, after, tx.now))

    // ## Details

    kept_crowds = tx.keeps_rule(
      "a release leaves a crowd of at least five",
      rules.releases_leave_a_crowd(before, after),
    )
    proved require kept_crowds

    kept_releases =
      tx.keeps_rule("a released detail is never changed", rules.releases_are_final(before, after))
    proved require kept_releases

    kept_consent = tx.keeps_rule(
      "only the asker releases a detail, on request and from their profile",
      rules.releases_are_the_askers(before, after, caller),
    )
    proved require kept_consent

    kept_months = tx.keeps_rule(
      "a length of service is for the month of its release",
      rules.service_is_current(before, after),
    )
    proved require kept_months

    kept_others = tx.keeps_rule(
      "an answer leaves nobody, or at least five, with the other answer",
      rules.answers_expose_nobody_else(before, after),
    )
    proved require kept_others

    kept_listing = tx.keeps_rule(
      "a conversation shows only the details that were released",
      rules.releases_are_all_listed(before, after),
    )
    proved require kept_listing

    kept_requests = tx.keeps_rule(
      "only an adviser asks for a detail, and only the asker answers",
      rules.requests_are_the_advisers(before, after, is_adviser),
    )
    proved require kept_requests

    kept_answers = tx.keeps_rule(
      "a request ends when it's answered or the question is closed",
      rules.requests_end(before, after),
    )
    proved require kept_answers

    kept_single = tx.keeps_rule(
      "a question has at most one open request about each detail",
      rules.requests_are_single(before, after),
    )
    proved require kept_single

    // ## Questions

    kept_cover = tx.keeps_rule(
      "a new question could be from any of at least five",
      rules.new_questions_have_a_crowd(before, after),
    )
    proved require kept_cover

    kept_questions = tx.keeps_rule(
      "a question is never reworded or removed",
      rules.questions_are_kept(before, after),
    )
    proved require kept_questions

    kept_parties = tx.keeps_rule(
      "only the asker and the advisers change a question",
      is_adviser or rules.only_own_questions_change(before, after, caller, is_employee),
    )
    proved require kept_parties

    kept_takers = tx.keeps_rule(
      "a question only ever names an adviser who took it",
      rules.takers_are_advisers(before, after, caller, is_adviser),
    )
    proved require kept_takers

    // ## Desk notes

    only_added = notes.all_changes(before.notes, (_, old_note, note) => {
      old_note is none and is_adviser and note?.adviser_id == tx.user_id
    })

    kept_notes = tx.keeps_rule("advisers add desk notes, and nobody changes one", only_added)
    proved require kept_notes
  }
}

pub fn is_active_employee(tx: saved_state.Tx, id: Str) -> Bool {
  tx.members.get(id) is some(member) and member.role == Role.employee.rank() and not member.disabled
}
