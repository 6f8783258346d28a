// The parts that the forms share.
import widgets/dialog
import ./basket { new_id }
import ./drafts { Field }
import ./editor
import ./picks { Picks }
import ./rupiah { rp }
import ./session
import ./wording

// A form in a dialog. A click outside doesn't close it, since that would lose what's been typed.
// A form that has picks notes what's been removed in `on.basket_change`.
pub view FormDialog(noun: Str, is_new: Bool, children: view(), on.basket_change, on.save) {
  task watch_basket {
    restart on session.basket

    on.basket_change()
  }

  title = if is_new { "New {noun}" } else { "Edit {noun}" }

  <dialog.AlertDialog role="dialog" aria-label={title} on.close={editor.close()}>
    <form on.submit={on.save()} on.input={editor.forget_mistakes()}>
      <h2>{title}</h2>
      children()
      if editor.refusal is some(reason) {
        <p class="alert danger" role="alert">{wording.refusal_of(reason)}</p>
      }
      <footer>
        if not is_new {
          <button type="button" class="ghost danger remove" on.click={editor.remove()}>
            "Remove"
          </button>
        }
        <button type="button" on.click={editor.close()}>"Cancel"</button>
        <button class="primary">"Save"</button>
      </footer>
    </form>
  </dialog.AlertDialog>
}

pub view TextField(
  label: Str,
  field: Field,
  edit text: Text,
  hint: Str = "",
  unit: Str = "",
  ...input,
) {
  <div class="field">
    <label for="field-{field.name}">{label}</label>
    <div class="input">
      if not unit.is_empty() { <span aria-hidden="true">{unit}</span> }
      <input
        id="field-{field.name}"
        value={edit @text}
        autocomplete="off"
        aria-invalid={editor.mistake_in(field) is not none}
        aria-describedby="note-{field.name}"
        ...
      />
    </div>
    <FieldNote field={field} hint={hint}/>
  </div>
}

// The line under a field, where a mistake takes the place of its hint.
pub view FieldNote(field: Field, hint: Str = "") {
  message = editor.mistake_in(field)

  <small id="note-{field.name}" class.danger={message is not none}>{message else hint}</small>
}

// Shorthand such as "25rb" is spelled out as it's typed, in place of the hint.
pub view AmountField(label: Str, field: Field, edit text: Text, hint: Str = "") {
  spelled_out = if rupiah.read(@text) is some(amount) and rupiah.digits(amount) != @text {
    rp(amount)
  } else {
    hint
  }

  <TextField
    label={label}
    field={field}
    text={edit @text}
    hint={spelled_out}
    unit="Rp"
    inputmode="decimal"
  />
}

pub view ShopSelect(label: Str, edit shop: Picks) {
  live chosen = @shop.ids(session.basket).first() else new_id

  <div class="field">
    <label>
      {label}
      <select
        id="field-shop"
        value={@chosen}
        aria-invalid={editor.mistake_in(:shop) is not none}
        aria-describedby="note-shop"
        on.change={@shop = Picks.of_shop(session.basket.shop(value))}
      >
        if @chosen == new_id { <option value="{new_id}" disabled>"Choose a shop"</option> }
        for choice in session.basket.shops { <option value="{choice.id}">{choice.name}</option> }
      </select>
    </label>
    <DoubtNote picked={@shop}/>
    <FieldNote field={:shop}/>
  </div>
}

// Names the picks that are in doubt, so that none is dropped without a word.
pub view DoubtNote(picked: Picks) {
  names = picked.names_in_doubt(session.basket)
  verb = if names.size == 1 { "was" } else { "were" }

  if not names.is_empty() {
    <small class="doubt" role="status">
      "{names.join(" and ")} {verb} changed or replaced while this form was open."
    </small>
  }
}
