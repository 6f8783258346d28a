// Draws the form that's open. The two short ones are here.
import ./drafts { ItemDraft, ShopDraft }
import ./editor
import ./fields { AmountField, FormDialog, ShopSelect, TextField }
import ./voucher_form { VoucherForm }
import ./session

pub view OpenForm() {
  match editor.form {
    some(:shop(draft)) => <ShopForm start={draft}/>
    some(:item(draft)) => <ItemForm start={draft}/>
    some(:voucher(draft)) => <VoucherForm start={draft}/>
    none => {}
  }
}

view ShopForm(start: ShopDraft) {
  var draft = start

  <FormDialog noun="shop" is_new={start.seen is none} on.save={editor.save(:shop(@draft))}>
    <TextField label="Name" field={:name} text={edit @draft.name} maxlength="40"/>
    <AmountField
      label="Shipping"
      field={:shipping}
      text={edit @draft.shipping}
      hint="It's paid on each order that has something from this shop."
    />
  </FormDialog>
}

view ItemForm(start: ItemDraft) {
  var draft = start

  <FormDialog
    noun="item"
    is_new={start.seen is none}
    on.basket_change={@draft.shop.note_removals(session.basket)}
    on.save={editor.save(:item(@draft))}
  >
    <TextField label="Name" field={:name} text={edit @draft.name} maxlength="40"/>
    <div class="pair">
      <AmountField
        label="Price of one"
        field={:price}
        text={edit @draft.price}
        hint="Such as 25.000 or 25rb"
      />
      <TextField
        label="Quantity"
        field={:quantity}
        text={edit @draft.quantity}
        hint="0 keeps it as a possible top-up"
        inputmode="numeric"
      />
    </div>
    <ShopSelect label="Shop" shop={edit @draft.shop}/>
  </FormDialog>
}
