// Posting a hearing, and changing one.
import calls { Seen }
import editing { Draft }
import icons { Icon }
import router
import widgets/combobox { MultiSelect, Option }
import widgets/dialog { Dialog }
import ../../share/listing { Kind, Listing, Subject }
import ../../src/directory { ListedGroup }
import ../../src/dossier { Dossier }
import ../../src/hearings { NewHearing }
import ../../src/rescheduling
import ../../src/rows/hearing { CaseNotes, Parties }
import ./companies { CompanyOption }
import ./fields { Field, FormButtons, StateField }
import ./layout { Shell }
import ./unsaved { AskBeforeLeaving, LongFormDialog }

view NewHearingScreen() at "/hearings/new" in Shell {
  live groups = await Server.directory.list()
  var draft = Draft<NewHearing>.blank()

  <title>"Post a hearing"</title>
  <h1>"Post a hearing"</h1>
  <form
    id="new-hearing"
    class="full"
    edits={edit @draft}
    key={1}
    on.submit={
      id = await Server.hearings.post(form)
      router.replace("/hearings/{id}")
    }
  >
    <div class="halves">
      <div class="card stack">
        <hgroup>
          <h2><Icon name={icons.eye}/>"On the board"</h2>
          <p>"Every lawyer who has no conflict sees this."</p>
        </hgroup>
        <ListingFields listing={edit @draft.terms.listing}/>
      </div>
      <div class="card stack">
        <hgroup>
          <h2><Icon name={icons.lock}/>"Confidential"</h2>
          <p>"Only the firm and the lawyer whom you hire see this."</p>
        </hgroup>
        <PartiesField parties={edit @draft.terms.parties} groups={@groups}/>
        <NotesFields notes={edit @draft.notes}/>
      </div>
    </div>
    <FormButtons label="Post hearing" on.cancel={router.push("/hearings")}/>
  </form>
  <AskBeforeLeaving form_id="new-hearing"/>
}

pub view TermsDialog(hearing: Dossier, groups: [ListedGroup], on.close) {
  var draft = Draft.of(hearing.terms)

  <Dialog aria-label="Change the hearing" on.close={on.close()}>
    <h2>"Change the hearing"</h2>
    <form
      edits={edit @draft}
      key={hearing.id}
      on.submit={
        await Server.hearings.change_terms(hearing.id, form)
        on.close()
      }
    >
      <ListingFields listing={edit @draft.listing}/>
      <PartiesField parties={edit @draft.parties} groups={groups}/>
      if not hearing.quotes.is_empty() {
        <p class="alert warning">
          "Any change ends the quotes that you have. Lawyers can then quote again."
        </p>
      }
      <FormButtons label="Save" on.cancel={on.close()}/>
    </form>
  </Dialog>
}

pub view RescheduleDialog(hearing: Dossier, on.close) {
  // These stay as they were when the form opened, so that it's refused if they've changed behind
  // it.
  var shown = hearing.situation
  var lawyer = hearing.hired?.lawyer.name else ""
  live listing = @shown.listing

  <Dialog aria-label="Reschedule the hearing" on.close={on.close()}>
    <h2>"Reschedule the hearing"</h2>
    <form
      on.submit={
        // allow(unchecked-edit): `shown` is a copy that no refresh changes.
        await Server.rescheduling.save(Seen.of(@shown), form)
        on.close()
      }
    >
      <div class="fields">
        <Field label="Date" type="date" name="day" value={@listing.day} required/>
        <Field label="Time at the court" type="time" name="start" value={@listing.start} required/>
      </div>
      <Field
        label="Minutes to allow"
        inputmode="numeric"
        name="minutes"
        value={@listing.minutes}
        required
      />
      <p class="muted">
        "The fee, case notes, papers and delegation carry over. {@lawyer} is told, and can step down until the new start."
      </p>
      <FormButtons label="Save" on.cancel={on.close()}/>
    </form>
  </Dialog>
}

pub view NotesDialog(hearing: Dossier, on.close) {
  var draft = Draft.of(hearing.notes)

  <LongFormDialog label="Edit the case notes" form_id="notes" on.close={on.close()}>
    <h2>"Edit the case notes"</h2>
    <form
      id="notes"
      edits={edit @draft}
      key={hearing.id}
      on.submit={
        await Server.hearings.change_notes(hearing.id, form)
        on.close()
      }
    >
      <NotesFields notes={edit @draft}/>
      <FormButtons label="Save" on.cancel={on.close()}/>
    </form>
  </LongFormDialog>
}

view ListingFields(edit listing: Draft<Listing>) {
  <div class="fields">
    <Field label="Town" value={edit @listing.town} required/>
    <StateField uf={edit @listing.uf}/>
  </div>
  <div class="fields">
    <Field label="Date" type="date" value={edit @listing.day} required/>
    <Field label="Time at the court" type="time" value={edit @listing.start} required/>
  </div>
  <div class="fields">
    <Field label="Minutes to allow" inputmode="numeric" value={edit @listing.minutes} required/>
    <label>
      "Kind"
      <select value={edit @listing.kind}>
        for kind in Kind.all { <option value={kind.name}>{kind.title}</option> }
      </select>
    </label>
  </div>
  <div>
    <label>
      "Subject"
      <select value={edit @listing.subject} required>
        <option value="">"Choose…"</option>
        for subject in Subject.all { <option value={subject.name}>{subject.title}</option> }
      </select>
    </label>
  </div>
}

// The input is a part of the form too, since only then does its `form-problem` stop the form.
view PartiesField(edit parties: Draft<Parties>, groups: [ListedGroup]) {
  var typed = ""

  // These are copies, since the server panics if it draws a live value that borrows.
  live ids = @parties.map(party => Text(party.text()))
  live chosen = companies.matching(groups, "").filter(option => @ids.has(option.value))

  <div class="field" form-part={edit @parties}>
    <label for="parties">"Companies involved"</label>
    <MultiSelect
      id="parties"
      chosen={@chosen}
      options={companies.matching(groups, @typed)}
      no_options="The directory has no other company with that name. Add a new one there first."
      form-part={edit @parties}
      form-problem={companies.unpicked_problem(@typed)}
      on.search={@typed = value}
      on.change={
        @parties.clear()
        for option in value { @parties.add().set(option.value) }
      }
    >
      view row(option) { <CompanyOption option={option} groups={groups}/> }
    </MultiSelect>
    <small class="muted">
      "List every one, on either side. Conflicts are checked against their groups."
    </small>
  </div>
}

// What's typed here isn't kept on the device, which may be shared.
view NotesFields(edit notes: Draft<CaseNotes>) {
  <Field label="Case number" value={edit @notes.case_number} required data-never-store=""/>
  <Field label="Court and address" value={edit @notes.court} required data-never-store=""/>
  <div>
    <label>
      "Instructions" <textarea value={edit @notes.instructions} data-never-store=""></textarea>
    </label>
  </div>
}
