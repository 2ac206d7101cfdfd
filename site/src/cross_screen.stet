// One cross, as either of its two people sees it.
import calls
import icons { Icon }
import ../../share/calendar
import ../../src/crosses { ShownCross }
import ../../src/history
import ../../src/moves
import ../../src/society
import ../../src/stages { Move, Pod }
import ./bloom { Bloom }
import ./conversation { Conversation }
import ./cross_words { cross_name, whose }
import ./next_step { NextStep }
import ./orchid { OrchidName }
import ./pod { DayDialog, PodCard }
import ./questions { is_sure }
import ./seedlings { SeedlingsCard }
import ./share_views { Example, ShareBar }
import ./shell { Shell }

view CrossScreen(id: Text) at "/crosses/{id}" in Shell {
  live cross = await Server.crosses.one(id)
  live entries = await Server.history.list(id)
  live today = await Server.society.today()
  live decision = calls.deciding_on(@cross.terms)

  fn make(move: Move) {
    // This is taken before asking, so that what's sent is exactly what the question described.
    seen = copy @decision.seen
    if await is_sure(@cross, move) { await Server.moves.make(seen, move) }
  }

  <title>{cross_name(@cross)}</title>
  <header class="listing-header">
    <Parents cross={@cross}/>
    <hgroup>
      <h1><CrossName cross={@cross}/></h1>
      <p>{whose(@cross)}</p>
    </hgroup>
    match @cross.side {
      :grower => <a class="button" href="/plants/{@cross.plant_id}">"Your plant"</a>
      :donor => <a class="button" href="/pollen/{@cross.pollen_id}">"Your pollen"</a>
    }
  </header>
  if steps_done(@cross) is some(done) { <Progress done={done}/> }
  <div class="cross-columns">
    <div class="stack">
      <NextStep cross={@cross} today={@today} on.move={await make(value)}/>
      if not @cross.batches.is_empty() {
        <SeedlingsCard cross={@cross} on.move={await make(value)}/>
      }
      if @cross.terms.pollinated_on is some(day)
          and (not @cross.is_finished or @cross.terms.pod != Pod {}) {
        <PodCard cross={@cross} pollinated_on={day} today={@today} on.move={await make(value)}/>
      }
      <Shares cross={@cross}/>
      <Facts cross={@cross} on.move={await make(value)}/>
    </div>
    <Conversation cross={@cross} entries={@entries}/>
  </div>
}

pub view Parents(cross: ShownCross) {
  <div class="parents"><Bloom color={cross.mother.color}/><Bloom color={cross.father.color}/></div>
}

pub view CrossName(cross: ShownCross) {
  <OrchidName orchid={cross.mother}/>
  " × "
  <OrchidName orchid={cross.father}/>
}

const steps: List<Text> = ["Offered", "Agreed", "Handed over", "Pollinated", "Counted", "Shared"]

// It's none for a cross that has stopped short.
fn steps_done(cross: ShownCross) -> Int? {
  match cross.terms.stage {
    :offered(_) => 1
    :agreed => 2
    :handed_over => 3
    :pollinated => 4
    :counted(_) if not cross.is_finished => 5
    :counted(_) if cross.division is not none => 6
    :dropped | :called_off | :failed | :counted(_) => none
  }
}

view Progress(done: Int) {
  <ol class="progress" aria-label="Progress">
    for i, step in steps key i {
      <li class.done={i < done} aria-current={if i + 1 == done { "step" }}>
        {step}
      </li>
    }
  </ol>
}

view Shares(cross: ShownCross) {
  live percent = cross.terms.donor_percent
  live is_agreed = cross.terms.stage is not :offered(_) | :dropped

  <div class="card stack">
    <div class="row">
      <h2>"Shares"</h2>
      if @is_agreed {
        <span class="badge success end"><Icon name={icons.lock}/>"Agreed and fixed"</span>
      } else {
        <span class="badge end">"Not agreed"</span>
      }
    </div>
    <ShareBar side={cross.side} partner={cross.partner} donor_percent={@percent}/>
    if cross.division is none and steps_done(cross) is not none {
      <Example side={cross.side} partner={cross.partner} donor_percent={@percent}/>
    }
  </div>
}

view Facts(cross: ShownCross, on.move: Move) {
  var is_correcting = false

  <dl class="card facts">
    <div>
      <dt>"In flower"</dt>
      <dd>{calendar.written_span(cross.terms.opens, cross.terms.closes)}</dd>
    </div>
    <div><dt>"Use the pollen by"</dt><dd>{calendar.written(cross.terms.use_by)}</dd></div>
    if cross.terms.pollinated_on is some(day) {
      <div>
        <dt>"Pollinated"</dt>
        <dd class="pollinated">
          <span>{calendar.written(day)}</span>
          if cross.actions.has(:correct_pollination) {
            <button class="small" on.click={@is_correcting = true}>"Correct pollination"</button>
          }
        </dd>
      </div>
    }
    if not cross.area.is_blank() { <div><dt>"Collect from"</dt><dd>{cross.area}</dd></div> }
    if not cross.partners_notes.is_blank() {
      <div class="notes"><dt>"{cross.partner}'s notes"</dt><dd>{cross.partners_notes}</dd></div>
    }
  </dl>
  if @is_correcting and cross.terms.pollinated_on is some(day) {
    <DayDialog
      title="Correct pollination"
      label="Pollinated on"
      suggested={day}
      on.save={
        await on.move(:correct_pollination(value))
        @is_correcting = false
      }
      on.close={@is_correcting = false}
    />
  }
}
