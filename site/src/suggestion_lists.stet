// The suggestions on a plant's screen, and on a screen of pollen.
import calls
import router
import time { Date }
import ../../share/calendar
import ../../share/direction { contained }
import ../../src/moves
import ../../src/stages { Side }
import ../../src/suggestions { Suggestion }
import ./bloom { Bloom }
import ./orchid { OrchidName, full_name }
import ./plant_screens { flowering }
import ./pollen_screens { storage_name }
import ./share_views { OfferDialog }
import ./timeline { Axis, Timeline, TimelineKey }

pub view SuggestedDonors(found: [Suggestion], today: Date) {
  <Suggestions
    title="Suggested donors"
    subtitle="The pollen that expires soonest comes first."
    is_empty={found.is_empty()}
    when_empty="Nobody has pollen of those kinds that will last until your flower opens. Check back later, or add more kinds."
  >
    for it in found key it.pollen.id {
      details = it.pollen.details
      place = if details.area.is_blank() { "" } else { ", {contained(details.area)}" }
      <SuggestionRow suggestion={it} side={:grower} axis={Axis(today, it.plant.details.closes)}>
        <p class="when">
          <span class="use-by">"Use by {calendar.written(details.use_by)}"</span>
          if it.pollen.portions_left == 1 {
            <span class="badge warning">"Last portion"</span>
          } else {
            <span class="badge">"{it.pollen.portions_left} portions left"</span>
          }
        </p>
        <p class="who muted">"{it.pollen.donor}{place} · {storage_name(details.storage)}"</p>
        if not details.notes.is_blank() { <p class="notes muted">{details.notes}</p> }
      </SuggestionRow>
    }
  </Suggestions>
}

pub view SuggestedPlants(found: [Suggestion], today: Date) {
  live axis = Axis(today, found.map(it => it.plant.details.closes).max() else today)

  <Suggestions
    title="Plants that could use it"
    subtitle="The flower that opens soonest comes first."
    is_empty={found.is_empty()}
    when_empty="Nobody wants this kind for a flower that opens by its use-by date, so far."
  >
    for it in found key it.plant.id {
      <SuggestionRow suggestion={it} side={:donor} axis={@axis}>
        <p class="when">"In flower {flowering(it.plant)}"</p>
        <p class="who muted">{it.plant.grower}</p>
        if not it.plant.details.notes.is_blank() {
          <p class="notes muted">{it.plant.details.notes}</p>
        }
      </SuggestionRow>
    }
  </Suggestions>
}

view Suggestions(title: Str, subtitle: Str, is_empty: Bool, when_empty: Str, children: view()) {
  <section>
    <header>
      <hgroup><h2>{title}</h2><p>{subtitle}</p></hgroup>
      if not is_empty { <TimelineKey/> }
    </header>
    if is_empty {
      <p class="empty">{when_empty}</p>
    } else {
      <ol class="suggestions">children()</ol>
    }
  </section>
}

// `side` is the member's own, and the children describe the other person's listing.
view SuggestionRow(suggestion: Suggestion, side: Side, axis: Axis, children: view()) {
  live orchid = if side is :grower { suggestion.pollen.orchid } else { suggestion.plant.orchid }

  <li class="card suggestion">
    <Bloom color={@orchid.color}/>
    <div class="about">
      <h3><OrchidName orchid={@orchid}/></h3>
      children()
    </div>
    <div class="days">
      <Timeline
        axis={axis}
        opens={suggestion.plant.details.opens}
        closes={suggestion.plant.details.closes}
        use_by={suggestion.pollen.details.use_by}
      />
    </div>
    if suggestion.cross_id is some(id) {
      <a class="started" href="/crosses/{id}">"See your cross"</a>
    } else {
      <FirstOffer suggestion={suggestion} side={side}/>
    }
  </li>
}

view FirstOffer(suggestion: Suggestion, side: Side) {
  live decision = calls.deciding_on(suggestion.pairing)
  live partner = if side is :grower { suggestion.pollen.donor } else { suggestion.plant.grower }
  live title = match side {
    :grower => "Ask {@partner} for {full_name(suggestion.pollen.orchid)}"
    :donor => "Offer {@partner} pollen for {full_name(suggestion.plant.orchid)}"
  }

  var is_open = false

  <button on.click={@is_open = true}>
    if side is :grower { "Ask for it" } else { "Offer pollen" }
  </button>
  if @is_open {
    <OfferDialog
      title={@title}
      side={side}
      partner={@partner}
      donor_percent={50}
      on.offer={
        id = await Server.moves.propose(@decision.seen, value)
        router.push("/crosses/{id}")
      }
      on.close={@is_open = false}
    />
  }
}
