// The society's list of kinds, which the secretary edits here.
import editing { Draft }
import icons { Icon }
import widgets/dialog
import ../../src/account
import ../../src/kinds { KindDetails, ListedKind }
import ../../src/state { Color }
import ./bloom { Bloom }
import ./layout { Field }
import ./shell { Shell }

view KindsScreen() at "/kinds" in Shell {
  live all_kinds = await Server.kinds.list()
  live is_staff = await Server.account.is_staff()
  live shown = @all_kinds.filter(kind => @is_staff or not kind.is_retired)
  var is_adding = false

  <title>"Kinds of orchid"</title>
  <header>
    <hgroup>
      <h1>"Kinds of orchid"</h1>
      <p>"The society's secretary keeps this list, so that everyone uses the same names."</p>
    </hgroup>
    if @is_staff {
      <button class="primary" on.click={@is_adding = true}>
        <Icon name={icons.plus}/>
        "Add a kind"
      </button>
    }
  </header>
  if @shown.is_empty() {
    <div class="empty">
      <p>"There are no kinds yet, so nobody can list pollen or post a plant."</p>
      if @is_staff {
        <button on.click={await Server.kinds.add_favorites()}>
          "Start with Singapore favourites"
        </button>
      }
    </div>
  }
  <ul class="list kinds">
    for kind in @shown { <KindRow kind={kind} may_change={@is_staff}/> }
  </ul>
  if @is_adding { <NewKindDialog on.close={@is_adding = false}/> }
}

view KindRow(kind: ListedKind, may_change: Bool) {
  var is_editing = false
  live verb = if kind.is_retired { "Bring back" } else { "Retire" }

  <li>
    <Bloom color={kind.color}/>
    <div><span class="orchid-name kind-name">{kind.name}</span></div>
    if kind.is_retired { <span class="badge">"Retired"</span> }
    if may_change {
      <button class="ghost small" aria-label="Edit {kind.name}" on.click={@is_editing = true}>
        "Edit"
      </button>
      <button
        class="ghost small"
        aria-label="{@verb} {kind.name}"
        on.click={await Server.kinds.set_retired(kind.id, not kind.is_retired)}
      >
        {@verb}
      </button>
    }
    if @is_editing {
      <EditKindDialog kind={kind} on.close={@is_editing = false}/>
    }
  </li>
}

view NewKindDialog(on.close) {
  var draft = Draft<KindDetails>.blank()

  <dialog.Dialog aria-label="New kind" on.close={on.close()}>
    <form
      edits={edit @draft}
      key={1}
      on.submit={
        _ = await Server.kinds.add(form)
        on.close()
      }
    >
      <h2>"New kind"</h2>
      <KindFields details={edit @draft} on.cancel={on.close()}/>
    </form>
  </dialog.Dialog>
}

view EditKindDialog(kind: ListedKind, on.close) {
  var draft = Draft.of(KindDetails { name: kind.name, color: kind.color })

  <dialog.Dialog aria-label="Edit this kind" on.close={on.close()}>
    <form
      edits={edit @draft}
      key={kind.id}
      on.submit={
        await Server.kinds.update(kind.id, form)
        on.close()
      }
    >
      <h2>"Edit this kind"</h2>
      <p class="muted">"A new name shows on all the pollen, plants and crosses of this kind."</p>
      <KindFields details={edit @draft} on.cancel={on.close()}/>
    </form>
  </dialog.Dialog>
}

view KindFields(edit details: Draft<KindDetails>, on.cancel) {
  <Field label="Name" value={edit @details.name} required autofocus autocomplete="off"/>
  <fieldset class="swatches">
    <legend>"Colour of its flower"</legend>
    for color in Color.all key color {
      <label title={color.name}>
        <input
          type="radio"
          class="sr-only"
          aria-label={color.name}
          value={color}
          checked={edit @details.color}
        />
        <Bloom color={color}/>
      </label>
    }
  </fieldset>
  <footer>
    <button type="button" on.click={on.cancel()}>"Cancel"</button>
    <button class="primary">"Save"</button>
  </footer>
}
