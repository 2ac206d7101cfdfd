// Members' names and accounts.
part of rules

pub fn check_accounts(before: State, after: State, edit tx: Tx) {
  names_are_own = tx.keeps_rule(
    "only staff can set someone else's name",
    after.names.all_changes(before.names, (id, _, _) => id == tx.user_id) or is_staff(tx),
  )
  proved require names_are_own

  names_are_distinct = tx.keeps_rule(
    "nobody takes a name that reads like another's",
    after.names.all_new_values(
      before.names,
      name => as_read(name),
      reading => after.names.count_by(it => it.reading, reading) == 1,
    ),
  )
  proved require names_are_distinct

  names_are_fit = tx.keeps_rule(
    "a new name has a letter, and nothing hidden",
    after.names.all_new_values(before.names, name => name, name => is_fit_for_member(name)),
  )
  proved require names_are_fit

  mail_is_own_choice = tx.keeps_rule(
    "each member chooses whether they get mail",
    after.wants_no_mail.all_changes(before.wants_no_mail, (id, _, _) => id == tx.user_id),
  )
  proved require mail_is_own_choice

  // The last two are checked on every change, but aren't proved.
  tx.guard_rule(
    "a mark of being disabled follows the account",
    after.disabled.all_changes(before.disabled, (id, _, mark) => {
      (mark is not none) == (tx.members.get(id)?.disabled == true)
    }),
  )

  tx.guard_rule(
    "an invitation keeps its last sender until it's used or gone",
    after.inviters.all_changes(before.inviters, (id, _, sender_id) => {
      is_unused = tx.members.get(id)?.invited == true
      if sender_id is none { not is_unused } else { is_unused and sender_id == tx.user_id }
    }),
  )
}
