// How a cross is described to one of the two people in it.
import ../../share/calendar
import ../../src/crosses { ShownCross }
import ./batch_words
import ./orchid { full_name }

// By custom, the mother plant is named first.
pub fn cross_name(cross: ShownCross) -> Text {
  "{full_name(cross.mother)} × {full_name(cross.father)}"
}

pub fn whose(cross: ShownCross) -> Text {
  match cross.side {
    :grower => "Your plant, with {cross.partner}'s pollen"
    :donor => "Your pollen, on {cross.partner}'s plant"
  }
}

// Whether the next step is this member's, and not the other person's or the plant's.
pub fn is_my_move(cross: ShownCross) -> Bool {
  match cross.terms.stage {
    :offered(_) => cross.actions.has(:agree)
    :handed_over => cross.side is :grower
    :agreed => cross.side is :donor
    :counted(_) => cross.actions.has(:confirm_batch)
    else => false
  }
}

// Whether it's agreed, and its dates have gone wrong. Only an offer has a warning for any other
// reason.
pub fn has_bad_dates(cross: ShownCross) -> Bool {
  cross.warning is not none and cross.terms.stage is not :offered(_)
}

// Bad dates are for both people to look at, whoever's move it is.
pub fn is_waiting_for_me(cross: ShownCross) -> Bool { is_my_move(cross) or has_bad_dates(cross) }

// Where the cross has got to, in a few words.
pub fn headline(cross: ShownCross) -> Text {
  (partner, is_grower) = (copy cross.partner, cross.side is :grower)
  match cross.terms.stage {
    :offered(_) if cross.warning is not none => "This can't be agreed now"
    :offered(_) if cross.offered_for is not none => "The dates have changed"
    :offered(by) if by == cross.side => "Waiting for {partner} to answer"
    :offered(_) => "{partner} has made you an offer"
    :dropped => "No agreement was made"
    :agreed if is_grower => "Waiting for {partner} to record the hand-over"
    :agreed => "Arrange the hand-over"
    :called_off => "Called off"
    :handed_over if is_grower => "Pollinate the flower when it opens"
    :handed_over => "Waiting for {partner} to pollinate"
    :pollinated if cross.terms.pod.sown_on is not none => "The seed is sown"
    :pollinated if cross.terms.pod.harvested_on is not none => "The pod is harvested"
    :pollinated => "The flower is pollinated"
    :failed => batch_words.none_came
    :counted(_) => batch_words.headline(cross)
  }
}

// What happens next, if anything does.
pub fn advice(cross: ShownCross) -> Str {
  match (cross.terms.stage, cross.side) {
    (:offered(_), _) if cross.offered_for is not none and cross.actions.has(:offer) =>
      "Either of you can offer again for the new dates, at the same shares or others, or end it."
    (:offered(_), _) =>
      "The portion isn't promised until you both agree. After that, the shares can't change."
    (:dropped, _) => "No pollen was promised."
    (:agreed, :grower) =>
      "One portion is promised to this cross. Choose a time and a place to meet."
    (:agreed, :donor) => "One portion is promised to this cross. Record the hand-over as the pollen changes hands, since either of you can call off until then."
    (:called_off, _) => "The portion went back to its donor's stock."
    (:handed_over, _) => "Keep the pollen cool and dry until then."
    (:pollinated, :grower) => "Note the pod's dates below as they come. Record each batch of seedlings when it's ready, and it'll be divided as you agreed."
    (:pollinated, :donor) => "You'll see your part of each batch of seedlings here."
    (:failed, _) => batch_words.some_may_come
    (:counted(_), _) => batch_words.advice(cross)
  }
}

pub fn partner_notice(cross: ShownCross) -> Text? {
  if cross.has_lost_partner { "{cross.partner} is no longer an active member." } else { none }
}

// All that's in the cross's way, for its own screen.
pub fn alerts(cross: ShownCross) -> List<Text> {
  var found = List<Text>()
  if partner_notice(cross) is some(notice) { found.push(notice) }
  if cross.warning is some(warning) { found.push(warning) }
  if cross.offered_for is some(dates) {
    was_for = if cross.terms.stage is :offered(:donor) {
      "a flowering of {calendar.written_span(dates.opens, dates.closes)}"
    } else {
      "a use-by date of {calendar.written(dates.use_by)}"
    }

    found.push("This offer was for {was_for}. That has changed, so it can't be accepted.")
  }

  found
}
