// Nothing that an employee does copies who they are into what the office can see.
part of privacy

import calls { Edit, Seen }
import server/backend { Tx }
import ../../share/conversations { Message }
import ../../share/details { Detail, DetailKind }
import ../access
import ../asking { NewQuestion }
import ../disclosure { Offer }
import ../profile { Answers }

// Any two employees who ask the same thing, at any times on one day, leave the same rows if they
// happen to draw the same id.
pub fn asking_hides_the_asker(
  edit db: State,
  edit other_db: State,
  ann: User,
  edit ann_tx: Tx,
  bo: User,
  edit bo_tx: Tx,
  zone: ServerZone,
  new: NewQuestion,
  id: Text,
) -> ProofOnly<Bool> fails nothing {
  claim result

  if db.questions.has(id) or not is_same_day(zone, ann_tx, bo_tx) { return proof_only(true) }
  other_db = with_people_of(db, other_db)

  _ = asking.ask(ann, edit db, edit ann_tx, zone, new) catch _ { return proof_only(true) }
  _ = asking.ask(bo, edit other_db, edit bo_tx, zone, new) catch _ { return proof_only(true) }
  if not (db.questions.has(id) and other_db.questions.has(id)) { return proof_only(true) }
  look_alike_to_office(db, other_db)
}

// `number` is theirs for the question, and `offer` is what they send if they share.
pub data Asker { user: User, number: Int, offer: Seen<Offer> }

pub type FollowUp = write(Message) | share | decline(DetailKind) | set_closed(Seen<Int>, Bool)

// Whoever's question it is, and whatever the time of day, a follow-up leaves the same rows. Only
// sharing may work for one of them and not the other, so declining says nothing about a crowd.
pub fn follow_ups_hide_the_asker(
  edit db: State,
  edit other_db: State,
  ann: Asker,
  edit ann_tx: Tx,
  bo: Asker,
  edit bo_tx: Tx,
  zone: ServerZone,
  step: FollowUp,
) -> ProofOnly<Bool> fails nothing {
  claim result

  other_db = with_people_of(db, other_db)
  hers = access.own_question(db, ann.user, ann.number) catch _ { return proof_only(true) }
  his = access.own_question(other_db, bo.user, bo.number) catch _ { return proof_only(true) }
  if hers.id != his.id or not is_same_day(zone, ann_tx, bo_tx) { return proof_only(true) }

  if step is :share and is_of_namesakes(ann.offer.value.detail, db, ann.user, other_db, bo.user) {
    return proof_only(true)
  }

  by_ann = outcome(() => follow_up(ann, edit db, edit ann_tx, zone, step))
  by_bo = outcome(() => follow_up(bo, edit other_db, edit bo_tx, zone, step))
  shared_the_same = by_ann is :answered(_)
    and by_bo is :answered(_)
    and ann.offer.value.detail == bo.offer.value.detail
  if step is :share and not shared_the_same { return proof_only(true) }

  // A refusal undoes the rows, so the outcomes have to agree too.
  look_alike = look_alike_to_office(db, other_db)
  proof_only(look_alike and identical(by_ann, by_bo))
}

fn follow_up(asker: Asker, edit db: State, edit tx: Tx, zone: ServerZone, step: FollowUp) {
  Asker { user, number, offer } = asker
  match step {
    :write(message) => asking.write(user, edit db, edit tx, zone, number, message)
    :share => disclosure.share(user, edit db, edit tx, zone, number, offer)
    :decline(kind) => disclosure.decline(user, edit db, edit tx, zone, number, kind)
    :set_closed(seen, is_closed) =>
      asking.set_closed(user, edit db, edit tx, zone, number, seen, is_closed)
  }
}

// Two departments or sites can be shown alike, and sharing them exactly isn't sharing the same
// detail.
fn is_of_namesakes(shared: Detail, db: State, ann: User, other_db: State, bo: User) -> Bool {
  (hers, his) = (access.enrolled_profile(db, ann), access.enrolled_profile(other_db, bo)) catch _ {
    return false
  }

  match shared {
    :department(_) => are_namesakes(db, :departments, hers.department, his.department)
    :site(_) => are_namesakes(db, :sites, hers.site, his.site)
    else => false
  }
}

fn are_namesakes(db: State, list: naming.ChoiceList, id: Str, other_id: Str) -> Bool {
  id != other_id and naming.shown_name(db, list, id) == naming.shown_name(db, list, other_id)
}

fn is_same_day(zone: ServerZone, tx: Tx, other_tx: Tx) -> Bool {
  zone.to_local(tx.now).date == zone.to_local(other_tx.now).date
}

pub type PrivateChange =
  | save_profile(Edit<Answers?>)
  | erase_profile
  | mark_read(number: Int, line_count: Int)

pub fn private_changes_leave_no_trace(
  edit db: State,
  user: User,
  edit tx: Tx,
  zone: ServerZone,
  change: PrivateChange,
) -> ProofOnly<Bool> fails nothing {
  claim result

  before = copy db
  _ = outcome(() => match change {
    :save_profile(answers) => { _ = profile.save(user, edit db, edit tx, zone, answers) }
    :erase_profile => profile.erase(user, edit db)
    :mark_read(number, line_count) => asking.mark_read(user, edit db, number, line_count)
  })

  look_alike_to_office(db, before)
}
