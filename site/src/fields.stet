// The parts that forms share.
import editing { Draft }
import ../../share/places { Uf }

// An input and its label. If what's typed is refused, Stet puts the reason after the label, inside
// the div.
pub view Field(label: Str, hint: Str = "", ...input) {
  <div>
    <label>{label} <input .../></label>
    if not hint.is_empty() { <small class="muted">{hint}</small> }
  </div>
}

// A form's buttons.
pub view FormButtons(label: Str, on.cancel) {
  <footer>
    <button type="button" on.click={on.cancel()}>"Cancel"</button>
    <button class="primary">{label}</button>
  </footer>
}

pub view StateField(edit uf: Draft<Uf>) {
  <div>
    <label>
      "State"
      <select value={edit @uf} required>
        <option value="">"Choose…"</option>
        for choice in Uf.all { <option value={choice.name}>{choice.title}</option> }
      </select>
    </label>
  </div>
}
