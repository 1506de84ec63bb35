// Sharing is blocked just when the asker is told so, and a blocked check singles nobody out.
part of privacy

import time { YearMonth }
import ../../share/details { block_for }

// An offer on the asker's screen can be shared just when it says that five or more people fit, and
// doesn't say that one to four would give the other answer.
pub fn offers_are_kept(
  edit db: State,
  edit tx: Tx,
  user: User,
  zone: ServerZone,
  number: Int,
  seen: Seen<Offer>,
) -> ProofOnly<Bool> fails nothing {
  claim result

  (question, asker, screen) = (
    access.own_question(db, user, number),
    access.enrolled_profile(db, user),
    asking.one(user, db, tx.now, zone, number),
  ) catch _ {
    return proof_only(true)
  }

  shown = seen.value
  has_started = asker.started <= zone.to_local(tx.now).date.year_month()
  is_offered = screen.requests.any(request => request.offer == shown)
  if question.status is :closed or not has_started or not is_offered { return proof_only(true) }

  is_blocked = shown.crowd < 5 or shown.others is some(1..=4)
  disclosure.share(user, edit db, edit tx, zone, number, seen) catch _ {
    return proof_only(is_blocked)
  }

  proof_only(not is_blocked)
}

// If a check were blocked for some of a crowd and not for the rest, silence would say which the
// asker is among. So it's blocked for any two of them, or for neither.
pub fn checks_block_all_or_none(
  db: State,
  question: Question,
  ann: User,
  bo: User,
  kind: DetailKind,
  month: YearMonth,
) -> ProofOnly<Bool> fails nothing {
  claim result

  (hers, his) = (access.enrolled_profile(db, ann), access.enrolled_profile(db, bo)) catch _ {
    return proof_only(true)
  }

  check = question.requests.first_where(it => it.kind == kind)?.check else return proof_only(true)
  if not (hers.fits_all(question.released) and his.fits_all(question.released)) {
    return proof_only(true)
  }

  if check is :service(_) and (hers.started > month or his.started > month) {
    return proof_only(true)
  }

  her_offer = disclosure.offer(db, question, hers, kind, month)
  his_offer = disclosure.offer(db, question, his, kind, month)
  proof_only(
    (block_for(her_offer.crowd, her_offer.others) is none)
      == (block_for(his_offer.crowd, his_offer.others) is none)
  )
}
