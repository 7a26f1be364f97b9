// The form for a lawyer's own details.
import editing { Draft }
import widgets/toasts
import ../../src/profiles
import ../../src/rows/profile { Details }
import ./fields { Field, StateField }

pub view ProfileForm(saved: Details?) {
  var draft = Draft.of(saved)

  <form
    class="card short-form"
    edits={edit @draft}
    key={1}
    on.submit={
      await Server.profiles.save(form)
      toasts.show("Your details are saved.", kind: :success)
    }
  >
    <div class="fields">
      <Field label="Town" value={edit @draft.town} required autocomplete="address-level2"/>
      <StateField uf={edit @draft.uf}/>
      <Field
        label="OAB number in that state"
        value={edit @draft.oab_number}
        inputmode="numeric"
        required
      />
      <Field label="Phone" type="tel" value={edit @draft.phone} required autocomplete="tel"/>
    </div>
    <Field
      label="Pix key"
      hint="The firm pays your fees to this."
      value={edit @draft.pix_key}
      required
    />
    <footer><button class="primary">"Save details"</button></footer>
  </form>
}
