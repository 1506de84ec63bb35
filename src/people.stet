// What administrators do to other people's accounts. They can demote or disable each other, but not
// themselves, so one is always left. Only they count as `Staff`.
//
// Nothing here sets a password or an address, since whoever can do that can sign in as anyone, and
// read what's private to them. People choose their own passwords, by a link that's mailed to them.
//
// Only the accounts library refuses a change here. It can't see who has enrolled or asked.
import calls
import email { Email }
import fields
import unicode
import server/backend { After, Staff, Tx }
import server/members
import server/password_reset
import server/store
import ./account
import ./account { UserName }
import ./account_mail
import ./roles { Role }
import ./state { database, State }

// If the role went to whoever joined first, a stranger could take over a new server. If no admin
// can sign in, a new ADMIN_EMAIL adds another, who can then disable the old ones.
pub fn add_first_admin() {
  members.add_admin_from_env_with(
    "ADMIN_EMAIL",
    "ADMIN_PASSWORD",
    database,
    Role.admin.rank(),
    (draft, admin) => { draft.state.names.insert(admin.id, "Admin") },
  )
}

pub table Standing | label: Str {
  active           | "Active"
  invited          | "Invited"
  disabled         | "Disabled"
}

// This mustn't say whether they've enrolled, which would narrow down who could have asked.
pub data Person {
  key id: Text,
  name: Text,
  email: Text,
  role: Role,
  standing: Standing,
  may_change: Bool,
}

pub Person is fields.Fields

export query list(staff: Staff) -> List<Person> {
  // privacy.stet proves what `listed` hides, so the answer mustn't have anything more.
  claim succeeds and any listed(_, _, _) returned everyone { identical(result, everyone) }

  listed(database.members().value, database.state().value, staff)
}

pub fn listed(accounts: members.Members, db: State, staff: Staff) -> List<Person> {
  accounts.list().items.map(member => Person {
    id: member.id,
    name: account.name_of(db, member.id),
    email: member.name,
    role: roles.with_rank(member.role),
    standing: standing_of(member),
    may_change: member.id != staff.id,
  })
}

fn standing_of(member: members.Member) -> Standing {
  if member.disabled { :disabled } else if member.invited { :invited } else { :active }
}

// Adds a member, and mails them a link. Until they've used it, inviting them again sends a new one.
// Checking the mail settings needs a port, which a transaction can't use. So this returns `After`,
// and Invitation's `save` is the transaction.
export mutation invite(_: Staff, name: UserName, email: Text, role: Role) -> After<Invitation, ()> {
  account_mail.check_can_send()
  After(Invitation { name, email, role })
}

data Invitation { name: UserName, email: Text, role: Role }

Invitation is backend.Change {
  fn save(self, staff: Staff, edit db: State, edit tx: Tx) {
    claim if fails {
      password_reset.invite failed _
        or members.set_role failed _
        or members.withdraw_invitation failed _
    }

    member = password_reset.invite(edit tx, @email, members.as_staff(staff), database)
    set_role(staff, edit db, edit tx, member.id, @role)
    db.names.put(member.id, @name)
  }
}

// Returns how many were mailed a link. Those who are already invited keep their name and role.
export mutation invite_employees(_: Staff, emails: List<Text>) -> After<Invitations, Int> {
  account_mail.check_can_send()
  if emails.is_empty() {
    fail calls.invalid("Enter at least one address.", field: "emails")
  }

  if emails.first_where(address => Email.read(address) is none) is some(wrong) {
    fail calls.invalid("“{wrong}” isn't an email address, so nobody was invited.", field: "emails")
  }

  After(Invitations { emails: Set.of(emails.map(address => unicode.lower(address.trim()))) })
}

data Invitations { emails: Set<Text> }

Invitations is backend.Change {
  fn save(self, staff: Staff, edit db: State, edit tx: Tx) -> Int {
    claim if fails { password_reset.invite failed _ }

    var sent = 0
    for address in @emails {
      if tx.members.by_name(address) is some(known) and standing_of(known) is not :invited {
        continue
      }

      member = password_reset.invite(edit tx, address, members.as_staff(staff), database)
      if not db.names.has(member.id) { db.names.put(member.id, name_from(address)) }
      sent += 1
    }

    sent
  }
}

// Makes "Maria Lopez" from maria.lopez@example.com.
fn name_from(address: Str) -> UserName {
  words = address.cut('@').0.replace(".", " ").replace("_", " ")
  capitalized = unicode.words(words).map(word => {
    initial = unicode.first_graphemes(word, 1)
    unicode.upper(initial) + word[initial.size..]
  })

  UserName.of(capitalized.join(" ")) else "Employee"
}

// Removes someone who hasn't accepted, which ends their link and frees their address.
export mutation withdraw(staff: Staff, edit db: State, edit tx: Tx, id: Text) {
  claim if fails { members.withdraw_invitation failed _ }

  members.withdraw_invitation(edit tx, id, members.as_staff(staff), database)
  db.names.remove(id)
}

// The personnel office could rule its own people out of a crowd, so they stop being enrolled.
export mutation set_role(staff: Staff, edit db: State, edit tx: Tx, id: Text, role: Role) {
  claim before members.set_role(_, changed_id, rank, _, _) {
    changed_id == id and rank == role.rank()
  }

  claim if succeeds and role is not :employee { not db.profiles.has(id) }

  spec is_dismissal = holds_admin_post(old tx, id) and role is not :admin
  claim if succeeds and is_dismissal { withdrew_office_invitations(old tx) }
  claim before members.withdraw_invitation(_, withdrawn_id, _, _) {
    is_dismissal and was_invited_to_office(old tx, withdrawn_id)
  }

  invitees = invitees_lost_with(tx, id)
  members.set_role(edit tx, id, role.rank(), members.as_staff(staff), database)
  if role is not :admin { withdraw_all(staff, edit db.names, edit tx, invitees) }
  if role is not :employee { db.profiles.remove(id) }
}

// For someone who has left. They're signed out, can't sign in, and no longer count in any crowd.
export mutation set_disabled(
  staff: Staff,
  edit db: State,
  edit tx: Tx,
  id: Text,
  is_disabled: Bool,
) {
  claim before members.disable(_, disabled_id, _, _) { disabled_id == id and is_disabled }
  claim if succeeds and is_disabled { not db.profiles.has(id) }

  spec is_dismissal = holds_admin_post(old tx, id) and is_disabled
  claim if succeeds and is_dismissal { withdrew_office_invitations(old tx) }
  claim before members.withdraw_invitation(_, withdrawn_id, _, _) {
    is_dismissal and was_invited_to_office(old tx, withdrawn_id)
  }

  if is_disabled {
    invitees = invitees_lost_with(tx, id)
    members.disable(edit tx, id, members.as_staff(staff), database)
    withdraw_all(staff, edit db.names, edit tx, invitees)
    db.profiles.remove(id)
  } else {
    members.enable(edit tx, id, members.as_staff(staff), database)
  }
}

// Whose invitations end if this member loses their post. An administrator could have sent any of
// those to the office, or given it its role, as a way back in.
fn invitees_lost_with(tx: Tx, id: Str) -> List<members.Member> {
  claim every member in tx.members.list().items {
    if holds_admin_post(tx, id) and is_invited_to_office(member) {
      any invitee in result { invitee.id == member.id }
    }
  }

  leaver = tx.members.get(id) else return []
  if roles.with_rank(leaver.role) is not :admin or standing_of(leaver) is not :active { return [] }
  tx.members.list().items.filter(it => it.invited and roles.with_rank(it.role) is not :employee)
}

fn withdraw_all(
  staff: Staff,
  edit names: store.Table<Text, UserName>,
  edit tx: Tx,
  invitees: [members.Member],
) {
  for invitee in invitees {
    members.withdraw_invitation(edit tx, invitee.id, members.as_staff(staff), database)
    names.remove(invitee.id)
  }
}

// ## What's claimed about a dismissal
// `was` is the transaction as it began.

// Every invitation to the office that was waiting has been withdrawn.
spec fn withdrew_office_invitations(was: Tx) -> Bool {
  every member in was.members.list().items {
    if is_invited_to_office(member) { members.withdraw_invitation(id: member.id) returned _ }
  }
}

spec fn was_invited_to_office(was: Tx, id: Str) -> Bool {
  any member in was.members.list().items { member.id == id and is_invited_to_office(member) }
}

spec fn holds_admin_post(tx: Tx, id: Str) -> Bool {
  tx.members.get(id) is some(member)
    and member.role == Role.admin.rank()
    and not member.disabled
    and not member.invited
}

spec fn is_invited_to_office(member: members.Member) -> Bool {
  member.invited and (member.role == Role.adviser.rank() or member.role == Role.admin.rank())
}
