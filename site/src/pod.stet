// How far a cross's pod has got.
import time { Date }
import widgets/dialog
import ../../share/calendar
import ../../src/crosses { ShownCross }
import ../../src/stages { Move }
import ./layout { Field }

pub view PodCard(cross: ShownCross, pollinated_on: Date, today: Date, on.move: Move) {
  live pod = cross.terms.pod

  <div class="card stack">
    <h2>"The pod"</h2>
    <dl class="pod">
      <Milestone
        step="harvest"
        title="Harvested"
        day={@pod.harvested_on}
        note={@pod.harvested_on.map(day => ripening(pollinated_on, day))}
        may_record={cross.actions.has(:harvest)}
        today={today}
        on.record={await on.move(:harvest(value))}
      />
      <Milestone
        step="sowing"
        title="Sown"
        day={@pod.sown_on}
        may_record={cross.actions.has(:sow)}
        today={today}
        on.record={await on.move(:sow(value))}
      />
    </dl>
  </div>
}

fn ripening(pollinated_on: Date, harvested_on: Date) -> Text {
  "{time.days_between(pollinated_on, harvested_on).with_noun("day", "days")} after pollination"
}

view Milestone(
  step: Str,
  title: Str,
  day: Date?,
  note: Text? = none,
  may_record: Bool,
  today: Date,
  on.record: Date,
) {
  live label = if day is none { "Record {step}" } else { "Correct {step}" }
  var is_recording = false

  <div>
    <dt>{title}</dt>
    <dd>
      <p class="day" class.muted={day is none}>
        {day.map(it => calendar.written(it)) else "Not recorded"}
      </p>
      if note is some(text) { <p class="note muted">{text}</p> }
      if may_record {
        <button class="small" on.click={@is_recording = true}>{@label}</button>
      }
      if @is_recording {
        <DayDialog
          title={@label}
          label="{title} on"
          suggested={day else today}
          on.save={
            await on.record(value)
            @is_recording = false
          }
          on.close={@is_recording = false}
        />
      }
    </dd>
  </div>
}

pub view DayDialog(title: Str, label: Str, suggested: Date, on.save: Date, on.close) {
  fn save(day: Date) { await on.save(day) }

  <dialog.Dialog aria-label={title} on.close={on.close()}>
    // allow(unchecked-edit): every move is sent with the days as they were seen, and checked against those.
    <form on.submit={await save(form)}>
      <h2>{title}</h2>
      <Field label={label} name="day" type="date" value={suggested} required/>
      <footer>
        <button type="button" on.click={on.close()}>"Cancel"</button>
        <button class="primary">"Save date"</button>
      </footer>
    </form>
  </dialog.Dialog>
}
