// A cross's messages, among the record of what each person has done.
import ../../share/calendar
import ../../src/crosses { ShownCross }
import ../../src/history { ShownEntry }
import ../../src/stages { Move }
import ./share_views { own_percent }

pub view Conversation(cross: ShownCross, entries: [ShownEntry]) {
  <div class="card stack">
    <hgroup>
      <h2>"You and {cross.partner}"</h2>
      <p>"Only the two of you can read this."</p>
    </hgroup>
    <div class="scroller" tabindex="0" role="log" aria-label="Messages and history">
      <ol class="entries">
        for entry in entries { <EntryRow cross={cross} entry={entry}/> }
      </ol>
    </div>
    <form
      on.submit={
        await Server.history.say(cross.terms.id, form)
        form.reset()
      }
    >
      <div>
        <textarea
          name="message"
          aria-label="Message"
          placeholder="Write to {cross.partner}"
          required
        ></textarea>
      </div>
      <button>"Send"</button>
    </form>
  </div>
}

view EntryRow(cross: ShownCross, entry: ShownEntry) {
  live author = if entry.is_mine { "You" } else { cross.partner }
  live when = calendar.written_moment(entry.at)

  match entry.what {
    :said(message) => <li class="message" class.mine={entry.is_mine}>
      <p>{message}</p>
      <small>"{@author}, {@when}"</small>
    </li>
    :moved(move) => <li class="event">
      <p>"{@author} {deed(cross, move)}."</p>
      <small>{@when}</small>
    </li>
  }
}

fn deed(cross: ShownCross, move: Move) -> Text {
  match move {
    :offer(donor_percent) => {
      own = own_percent(cross.side, donor_percent)
      "offered {own}% for you and {100 - own}% for {cross.partner}"
    }
    :agree => "agreed to the shares"
    :drop => "ended the offer"
    :call_off => "called off the cross"
    :hand_over => "recorded the hand-over"
    :pollinate(day) => "pollinated the flower on {calendar.written(day)}"
    :correct_pollination(day) => "corrected the day of the pollination to {calendar.written(day)}"
    :harvest(day) => "recorded that the pod was harvested on {calendar.written(day)}"
    :sow(day) => "recorded that the seed was sown on {calendar.written(day)}"
    :give_up => "recorded that no seedlings came"
    :count(seedlings) => "counted {written(seedlings)}"
    :settle => "confirmed the count and the share"
    :add_batch(number, seedlings, is_last) =>
      "recorded batch {number}, of {written(seedlings)}{if is_last { ", as the last" } else { "" }}"
    :correct_batch(number, seedlings) => "corrected batch {number} to {written(seedlings)}"
    :remove_batch(number) => "removed batch {number}"
    :confirm_batch(number) => "confirmed batch {number}"
    :end_batches => "said that no more seedlings are coming"
  }
}

fn written(seedlings: Int) -> Text { seedlings.with_noun("seedling", "seedlings") }
