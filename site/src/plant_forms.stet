// The screens that post a plant and edit it.
import editing { Draft }
import router
import ../../src/kinds { ListedKind }
import ../../src/listings { PlantDetails }
import ../../src/plants
import ./kind_fields { KindField, WantedField }
import ./layout { Field }
import ./orchid { OrchidName }
import ./shell { Shell }

view NewPlantScreen() at "/plants/new" in Shell {
  live all_kinds = await Server.kinds.list()
  var draft = Draft<PlantDetails>.blank()

  <title>"Post a plant"</title>
  <h1>"Post a plant that's about to flower"</h1>
  <form
    class="card long-form"
    edits={edit @draft}
    key={1}
    on.submit={
      id = await Server.plants.add(form)
      router.replace("/plants/{id}")
    }
  >
    <KindField kinds={@all_kinds}/>
    <PlantFields details={edit @draft} kinds={@all_kinds}/>
    <footer>
      <button type="button" on.click={router.push("/plants")}>"Cancel"</button>
      <button class="primary">"Find pollen"</button>
    </footer>
  </form>
}

view EditPlantScreen(id: Text) at "/plants/{id}/edit" in Shell {
  live all_kinds = await Server.kinds.list()
  live listed = await Server.plants.one(id)
  var draft = Draft.of(@listed.details)

  <title>"Edit a plant"</title>
  <h1>"Edit your " <OrchidName orchid={@listed.orchid}/></h1>
  <form
    class="card long-form"
    edits={edit @draft}
    key={id}
    on.submit={
      await Server.plants.update(id, form)
      router.replace("/plants/{id}")
    }
  >
    <PlantFields details={edit @draft} kinds={@all_kinds}/>
    <footer>
      <button type="button" on.click={router.push("/plants/{id}")}>"Cancel"</button>
      <button class="primary">"Save"</button>
    </footer>
  </form>
}

view PlantFields(edit details: Draft<PlantDetails>, kinds: [ListedKind]) {
  <Field
    label="Plant's name"
    hint="Optional: its clone, or what you call it."
    value={edit @details.label}
  />
  <div class="field-pair">
    <Field
      label="Expected to open"
      hint="You can change this as the buds swell."
      type="date"
      value={edit @details.opens}
      required
    />
    <Field
      label="In flower until"
      hint="The last day that you could pollinate it."
      type="date"
      value={edit @details.closes}
      required
    />
  </div>
  <WantedField wanted={edit @details.wanted} kinds={kinds}/>
  <label>
    "Notes"
    <textarea value={edit @details.notes}></textarea>
    <small>"Other members can read these."</small>
  </label>
}
