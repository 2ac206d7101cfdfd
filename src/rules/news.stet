// Who is told of a cross. These rules never run, so `State.rules` requires them itself.
part of rules

pub spec fn has_news_of(db: State, member_id: Str, cross_id: Str) -> Bool {
  db.digests.row(member_id) is some(digest) and digest.news.has(:cross(cross_id))
}

// If a member's change leaves their agreed pollen expiring before the flower opens, and it didn't
// before, the other person has that cross among their news.
pub spec fn tells_of_lost_chance(before: State, after: State, id: Str, user_id: Str) -> Bool {
  cross = after.crosses.row(id) else return true
  side = cross.side_of(user_id) else return true
  (some(was), some(new)) =
    (dates_as_listed(before, cross), dates_as_listed(after, cross)) else return true
  if cross.stage is :agreed | :handed_over and was.opens <= was.use_by and new.use_by < new.opens {
    has_news_of(after, cross.partner_of(side), id)
  }
}

// Nobody is given news of a cross that they aren't in.
pub spec fn tells_only_the_two(before: State, after: State) -> Bool {
  every member_id: Text {
    every id: Text {
      if has_news_of(after, member_id, id) and not has_news_of(before, member_id, id) {
        after.crosses.row(id)?.side_of(member_id) is not none
      }
    }
  }
}
