// The shares, and the portion that's promised with them. `State.invariants` counts the portions.
part of rules

pub fn check_agreement(before: State, after: State, edit tx: Tx, is_upgrade: Bool) {
  // An upgrade edits an open offer without being its maker.
  both_consent = tx.keeps_rule(
    "it takes both people to agree on shares",
    is_upgrade or all_crosses(before, after, (was, new) => has_consent(was, new, tx.user_id)),
  )
  proved require both_consent

  shares_stay_agreed = tx.keeps_rule(
    "shares can't change after both agree",
    all_crosses(before, after, keeps_agreed_shares),
  )
  proved require shares_stay_agreed

  donor_hands_over = tx.keeps_rule(
    "a portion is only used for good on its donor's word",
    all_crosses(before, after, (was, new) => is_given_by_donor(was, new, tx.user_id)),
  )
  proved require donor_hands_over

  portion_stays_used = tx.keeps_rule(
    "a portion that's been handed over stays used",
    all_crosses(before, after, stays_handed_over),
  )
  proved require portion_stays_used
}

// An offer is in the name of whoever made it, and only the other person can accept it, as it is.
fn has_consent(before: Cross?, after: Cross?, user_id: Str) -> Bool {
  new = after else return true
  if new.stage is :offered(by) { return new.side_of(user_id) == some(by) }
  was = before else return false
  if not needs_agreement(was, new) { return true }
  was.stage is :offered(by)
    and was.side_of(user_id) is some(side)
    and side != by
    and new.stage is :agreed
    and new.donor_percent == was.donor_percent
}

// Whether a change fixes the shares or takes a portion. An agreement that was called off doesn't
// cover taking one again.
fn needs_agreement(before: Cross?, after: Cross) -> Bool {
  was = before else return after.stage.was_agreed()
  (after.stage.was_agreed() and not was.stage.was_agreed()) or after.portions() > was.portions()
}

// Going back to an offer would be a way round this, so that's refused too.
fn keeps_agreed_shares(before: Cross?, after: Cross?) -> Bool {
  was = before else return true
  if not was.stage.was_agreed() { return true }
  after is some(new) and new.stage.was_agreed() and new.donor_percent == was.donor_percent
}

// A portion is used for good at any stage from the hand-over on, however the cross gets there.
fn is_given_by_donor(before: Cross?, after: Cross?, user_id: Str) -> Bool {
  new = after else return true
  if before is some(was) and was.stage.was_handed_over() { return true }
  not new.stage.was_handed_over() or (user_id == new.father.owner_id and new.stage is :handed_over)
}

// Its portion would otherwise go back into stock, to be promised a second time.
fn stays_handed_over(before: Cross?, after: Cross?) -> Bool {
  was = before else return true
  not was.stage.was_handed_over() or (after is some(new) and new.stage.was_handed_over())
}
