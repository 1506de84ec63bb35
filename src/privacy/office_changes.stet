// The office can't learn about people by making a change, and seeing what comes of it.
part of privacy

import ../../share/conversations { Reason }
import ../../share/details { Check }
import ../desk { Handler }
import ../organization { ChoiceList, ChoiceName, Listing }
import ../people
import ../roles { Role }

pub type AdviserChange =
  | reply(Message)
  | request_detail(DetailKind, Reason)
  | request_check(Check, Reason)
  | set_closed(Seen<Int>, Bool)
  | add_note(Message)
  | set_taken(Seen<Handler>, Bool)

pub fn adviser_changes_hide_people(
  edit db: State,
  edit other_db: State,
  edit tx: Tx,
  edit other_tx: Tx,
  user: User,
  zone: ServerZone,
  id: Text,
  change: AdviserChange,
) -> ProofOnly<Bool> fails nothing {
  claim result

  other_db = with_people_of(db, other_db)
  other_tx = copy tx
  first = outcome(() => advise(user, edit db, edit tx, zone, id, change))
  second = outcome(() => advise(user, edit other_db, edit other_tx, zone, id, change))
  prove identical(first, second) by { cases change }
  prove identical(db.entries, other_db.entries) by { cases change }
  prove identical(db.questions, other_db.questions) by { cases change }
  prove identical(db.notes, other_db.notes) by { cases change }
  look_alike = look_alike_to_office(db, other_db)
  proof_only(look_alike and identical(first, second))
}

fn advise(
  user: User,
  edit db: State,
  edit tx: Tx,
  zone: ServerZone,
  id: Text,
  change: AdviserChange,
) {
  match change {
    :reply(message) => desk.reply(user, edit db, edit tx, zone, id, message)
    :request_detail(kind, reason) =>
      desk.request_detail(user, edit db, edit tx, zone, id, kind, reason)
    :request_check(check, reason) =>
      desk.request_check(user, edit db, edit tx, zone, id, check, reason)
    :set_closed(seen, is_closed) =>
      desk.set_closed(user, edit db, edit tx, zone, id, seen, is_closed)
    :add_note(text) => desk.add_note(user, edit db, edit tx, zone, id, text)
    :set_taken(seen, is_taken) => desk.set_taken(user, edit db, id, seen, is_taken)
  }
}

// A proof can't tell that the accounts library treats an invitation the same way twice. So inviting
// and withdrawing have claims of their own, in people.stet.
pub type AdminChange =
  | set_role(id: Text, role: Role)
  | set_disabled(id: Text, is_disabled: Bool)
  | add_choice(ChoiceList, ChoiceName)
  | rename_choice(ChoiceList, Listing, ChoiceName)
  | remove_choice(ChoiceList, ChoiceName)

pub fn admin_changes_hide_people_and_questions(
  edit db: State,
  edit other_db: State,
  edit tx: Tx,
  edit other_tx: Tx,
  staff: Staff,
  change: AdminChange,
) -> ProofOnly<Bool> fails nothing {
  claim result

  copy_admin_tables(edit other_db, db)
  other_tx = copy tx
  first = outcome(() => administer(staff, edit db, edit tx, change))
  second = outcome(() => administer(staff, edit other_db, edit other_tx, change))
  proof_only(
    identical(first, second)
      and identical(tx, other_tx)
      and identical(db.names, other_db.names)
      and identical(db.choices, other_db.choices)
      and identical(db.spellings, other_db.spellings)
      and identical(db.choice_names, other_db.choice_names)
  )
}

fn administer(staff: Staff, edit db: State, edit tx: Tx, change: AdminChange) {
  match change {
    :set_role(id, role) => people.set_role(staff, edit db, edit tx, id, role)
    :set_disabled(id, is_disabled) => people.set_disabled(staff, edit db, edit tx, id, is_disabled)
    :add_choice(list, name) => organization.add(staff, edit db, list, name)
    :rename_choice(list, opened, name) => organization.rename(staff, edit db, list, opened, name)
    :remove_choice(list, name) => organization.remove(staff, edit db, list, name)
  }
}
