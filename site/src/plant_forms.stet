// The screens that post a plant and edit it.
import editing { Draft }
import router
import widgets/combobox { Option }
import ../../src/kinds { Kind }
import ../../src/listings { PlantDetails }
import ../../src/plants
import ./layout { Field }
import ./orchid { KindField, OrchidName, kind_options, not_listed }
import ./shell { Shell }

view NewPlantScreen() at "/plants/new" in Shell {
  live all_kinds = await Server.kinds.list()
  var draft = Draft<PlantDetails>.blank()

  <title>"Post a plant"</title>
  <h1>"Post a plant that's about to flower"</h1>
  <form
    class="card long-form"
    edits={edit @draft}
    key={1}
    on.submit={
      id = await Server.plants.add(form)
      router.replace("/plants/{id}")
    }
  >
    <KindField kinds={@all_kinds}/>
    <PlantFields details={edit @draft} kinds={@all_kinds}/>
    <footer>
      <button type="button" on.click={router.push("/plants")}>"Cancel"</button>
      <button class="primary">"Find pollen"</button>
    </footer>
  </form>
}

view EditPlantScreen(id: Text) at "/plants/{id}/edit" in Shell {
  live all_kinds = await Server.kinds.list()
  live listed = await Server.plants.one(id)
  var draft = Draft.of(@listed.details)

  <title>"Edit a plant"</title>
  <h1>"Edit your " <OrchidName orchid={@listed.orchid}/></h1>
  <form
    class="card long-form"
    edits={edit @draft}
    key={id}
    on.submit={
      await Server.plants.update(id, form)
      router.replace("/plants/{id}")
    }
  >
    <PlantFields details={edit @draft} kinds={@all_kinds}/>
    <footer>
      <button type="button" on.click={router.push("/plants/{id}")}>"Cancel"</button>
      <button class="primary">"Save"</button>
    </footer>
  </form>
}

view PlantFields(edit details: Draft<PlantDetails>, kinds: [Kind]) {
  <Field
    label="Plant's name"
    hint="Optional: its clone, or what you call it."
    value={edit @details.label}
  />
  <div class="field-pair">
    <Field
      label="Expected to open"
      hint="You can change this as the buds swell."
      type="date"
      value={edit @details.opens}
      required
    />
    <Field
      label="In flower until"
      hint="The last day that you could pollinate it."
      type="date"
      value={edit @details.closes}
      required
    />
  </div>
  <WantedField wanted={edit @details.wanted} kinds={kinds}/>
  <label>
    "Notes"
    <textarea value={edit @details.notes}></textarea>
    <small>"Other members can read these."</small>
  </label>
}

view WantedField(edit wanted: Draft<List<Text>>, kinds: [Kind]) {
  live chosen = (@wanted.value() else []).map(id => Option {
    value: id,
    label: kinds.first_where(kind => kind.id == id)?.name else "",
  })

  var typed = ""
  live matches = kind_options(kinds, @typed)
  live problem = if @matches.is_empty() {
    not_listed
  } else {
    "Pick that kind from the list, or clear what you've typed."
  }

  <div>
    <label for="wanted">"Kinds to cross it with"</label>
    <combobox.MultiSelect
      id="wanted"
      chosen={@chosen}
      options={@matches}
      placeholder="Type to search"
      no_options={if @matches.is_empty() { not_listed } else { "You've already chosen that." }}
      form-part={edit @wanted}
      form-problem={if not @typed.is_blank() { @problem }}
      on.search={@typed = value}
      on.change={@wanted.set(value.map(option => option.value))}
    />
  </div>
}
