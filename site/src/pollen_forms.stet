// The screens that list pollen and edit it.
import editing { Draft }
import router
import ../../src/kinds
import ../../src/listings { PollenDetails, Storage }
import ../../src/pollen
import ./kind_fields { KindField }
import ./layout { Field }
import ./orchid { OrchidName }
import ./pollen_screens { storage_name }
import ./shell { Shell }

view NewPollenScreen() at "/pollen/new" in Shell {
  live all_kinds = await Server.kinds.list()
  var draft = Draft<PollenDetails>.blank()

  <title>"List pollen"</title>
  <h1>"List pollen that you've saved"</h1>
  <form
    class="card long-form"
    edits={edit @draft}
    key={1}
    on.submit={
      id = await Server.pollen.add(form)
      router.replace("/pollen/{id}")
    }
  >
    <KindField kinds={@all_kinds}/>
    <PollenFields details={edit @draft} promised={0}/>
    <footer>
      <button type="button" on.click={router.push("/pollen")}>"Cancel"</button>
      <button class="primary">"List it"</button>
    </footer>
  </form>
}

view EditPollenScreen(id: Text) at "/pollen/{id}/edit" in Shell {
  live listed = await Server.pollen.one(id)
  var draft = Draft.of(@listed.details)

  <title>"Edit pollen"</title>
  <h1>"Edit your " <OrchidName orchid={@listed.orchid}/> " pollen"</h1>
  <form
    class="card long-form"
    edits={edit @draft}
    key={id}
    on.submit={
      await Server.pollen.update(id, form)
      router.replace("/pollen/{id}")
    }
  >
    <PollenFields
      details={edit @draft}
      promised={@listed.details.portions - @listed.portions_left}
    />
    <footer>
      <button type="button" on.click={router.push("/pollen/{id}")}>"Cancel"</button>
      <button class="primary">"Save"</button>
    </footer>
  </form>
}

view PollenFields(edit details: Draft<PollenDetails>, promised: Int) {
  <Field
    label="Plant's name"
    hint="Optional: its clone, or what you call it."
    value={edit @details.label}
  />
  <div class="field-pair">
    <Field
      label="Portions"
      hint={
        if promised > 0 {
          "Include the {promised} that you've promised."
        } else {
          "Each cross takes one."
        }
      }
      type="number"
      value={edit @details.portions}
      required
    />
    <Field
      label="Use by"
      hint="The last day that you'd trust it."
      type="date"
      value={edit @details.use_by}
      required
    />
  </div>
  <div class="field-pair">
    <label>
      "Kept in"
      <select value={edit @details.storage}>
        for storage in Storage.all key storage {
          <option value={storage}>{storage_name(storage)}</option>
        }
      </select>
    </label>
    <Field
      label="Collect from"
      hint="An area or an MRT station, which every member sees."
      value={edit @details.area}
    />
  </div>
  <label>
    "Notes"
    <textarea value={edit @details.notes}></textarea>
    <small>"Other members can read these."</small>
  </label>
}
