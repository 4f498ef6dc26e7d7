// What the forms share.
import editing { Draft }
import icons { Icon }
import widgets/dialog
import ../../src/records { Kind }

// An input and its label. If what's typed is refused, Stet puts the reason after the label, inside
// the div.
pub view Field(label: Str, ...input) {<div><label>{label} <input .../></label></div>}

// A click outside doesn't close it, so that a slip can't lose what was typed.
pub view FormDialog(title: Str, on.close, children: view()) {
  <dialog.AlertDialog aria-label={title} on.close={on.close()}>
    <div class="stack">
      <h2>{title}</h2>
      children()
    </div>
  </dialog.AlertDialog>
}

pub view FormButtons(accept: Str, on.cancel) {
  <footer>
    <button type="button" on.click={on.cancel()}>"Cancel"</button>
    <button class="primary">{accept}</button>
  </footer>
}

pub view EditButton(name: Str, ...button) {
  <button class="ghost icon small" aria-label="Edit {name}" ...><Icon name={icons.pencil}/></button>
}

pub view KindField(edit kind: Draft<Kind>) {
  <div>
    <label>
      "Kind of part"
      <select value={edit @kind} required>
        <option value="">"Choose one"</option>
        for choice in Kind.all key choice { <option value={choice.name}>{choice.label}</option> }
      </select>
    </label>
  </div>
}

pub view RetiredField(edit is_retired: Draft<Bool>, hint: Str) {
  <div>
    <label><input type="checkbox" checked={edit @is_retired}/> "Retired"</label>
    <small class="muted">{hint}</small>
  </div>
}
