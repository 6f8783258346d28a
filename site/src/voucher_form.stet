// The form for a voucher's terms.
import text_search
import widgets/combobox { MultiSelect, Option }
import ./drafts { Field }
import ./editor
import ./fields { AmountField, DoubtNote, FieldNote, FormDialog, ShopSelect, TextField }
import ./numbering { max_name_length }
import ./picks { Picks }
import ./session
import ./voucher_draft { AppliesTo, KindName, Picker, VoucherDraft }
import ./vouchers { Reach }
import ./wording

pub view VoucherForm(start: VoucherDraft) {
  var draft = start

  <FormDialog
    noun="voucher"
    is_new={start.seen is none}
    on.basket_change={@draft.note_removals(session.basket)}
    on.save={editor.save(:voucher(@draft))}
  >
    <TextField label="Name" field={:name} text={edit @draft.name} maxlength={max_name_length}/>
    <KindFields kind={edit @draft.kind} shop={edit @draft.shop}/>
    <RewardFields draft={edit @draft}/>
    <MinimumFields draft={edit @draft}/>
    <ScopeFields draft={edit @draft}/>
    <ExclusionFields draft={edit @draft}/>
  </FormDialog>
}

view KindFields(edit kind: KindName, edit shop: Picks) {
  <div class="segmented" role="group" aria-label="Kind of voucher">
    if session.basket.shops.first() is some(first) {
      <Choice
        label="Shop"
        is_chosen={@kind == :shop}
        on.choose={(@kind, @shop) = (:shop, Picks.of_shop(first))}
      />
    }
    <Choice label="Discount" is_chosen={@kind == :discount} on.choose={@kind = :discount}/>
    <Choice label="Shipping" is_chosen={@kind == :shipping} on.choose={@kind = :shipping}/>
    <Choice label="Cashback" is_chosen={@kind == :cashback} on.choose={@kind = :cashback}/>
  </div>
  <small class="explains">{explanation(@kind)}</small>
  if @kind == :shop { <ShopSelect label="Only at" shop={edit @shop}/> }
}

table explanation(kind: KindName) -> Str {
  :shop     => "It comes off one shop's goods, before any other voucher."
  :discount => "It comes off an order's goods, after the shop vouchers."
  :shipping => "It comes off an order's shipping, and never off its goods."
  :cashback => "It earns store credit on the discounted goods, and saves nothing now."
}

view Choice(label: Str, is_chosen: Bool, on.choose) {
  <button type="button" aria-pressed={is_chosen} on.click={if not is_chosen { on.choose() }}>
    {label}
  </button>
}

view RewardFields(edit draft: VoucherDraft) {
  <div class="segmented" role="group" aria-label="What it gives">
    <Choice
      label="A percentage"
      is_chosen={@draft.is_percent}
      on.choose={@draft.is_percent = true}
    />
    <Choice
      label="A fixed amount"
      is_chosen={not @draft.is_percent}
      on.choose={@draft.is_percent = false}
    />
  </div>
  if @draft.is_percent {
    <div class="pair">
      <TextField
        label="Percent"
        field={:rate}
        text={edit @draft.rate}
        unit="%"
        inputmode="numeric"
      />
      <AmountField
        label="Up to"
        field={:cap}
        text={edit @draft.cap}
        hint="Blank if there's no cap"
      />
    </div>
  } else {
    <AmountField label="Amount" field={:amount} text={edit @draft.amount}/>
  }
}

view MinimumFields(edit draft: VoucherDraft) {
  <div class="pair minimum">
    <AmountField
      label="Minimum spend"
      field={:minimum}
      text={edit @draft.minimum}
      hint="Shipping doesn't count"
    />
    <label>
      "Minimum is tested"
      <select
        value={@draft.usable_stage()}
        disabled={@draft.stages().size == 1}
        on.change={@draft.stage = value}
      >
        for stage in @draft.stages() { <option value={stage.name}>{stage.words}</option> }
      </select>
    </label>
  </div>
}

view ScopeFields(edit draft: VoucherDraft) {
  <div class="picker">
    <span id="applies-to" class="caption">"Applies to"</span>
    <div class="segmented" role="group" aria-labelledby="applies-to">
      for choice in AppliesTo.all {
        <Choice
          label={choice.label}
          is_chosen={@draft.applies_to == choice}
          on.choose={
            @draft.applies_to = choice
            if choice == :all_items { @draft.items.search = "" }
            editor.forget_mistakes()
          }
        />
      }
    </div>
    if @draft.applies_to != :all_items { <ItemFields draft={edit @draft}/> }
  </div>
}

view ItemFields(edit draft: VoucherDraft) {
  live offered = session.basket.items
    .filter(it => @draft.reaches(it.shop, session.basket))
    .map(it => (it.id, wording.name_of(it, session.basket)))

  <PickerField
    field={:items}
    aria-label="Items on its list"
    placeholder="Choose an item"
    hint={if @offered.is_empty() { "There are no items to pick yet." } else { "" }}
    offered={@offered}
    picker={edit @draft.items}
    on.pick={@draft.items.picked = Picks.of_items(value, session.basket)}
  />
}

view ExclusionFields(edit draft: VoucherDraft) {
  live offered =
    session.basket.vouchers.filter(it => it.id != @draft.seen?.id).map(it => (it.id, it.name))

  if not @offered.is_empty() or not @draft.excludes.search.is_empty() {
    <div class="picker">
      <label for="field-excludes">"Can't be used with"</label>
      <PickerField
        field={:excludes}
        placeholder="Choose a voucher"
        offered={@offered}
        picker={edit @draft.excludes}
        on.pick={@draft.excludes.picked = Picks.of_vouchers(value, session.basket)}
      />
      if not @draft.excludes.chosen(@offered, session.basket).is_empty() {
        <select aria-label="How far that goes" value={edit @draft.reach}>
          <option value={Reach.same_order.name}>"in the same order"</option>
          <option value={Reach.both_orders.name}>"even in separate orders"</option>
        </select>
      }
    </div>
  }
}

// Picks several of the entries that are offered, each an id and a name. `on.pick` gets all the ids.
view PickerField(
  field: Field,
  offered: [(Int, Text)],
  edit picker: Picker,
  hint: Str = "",
  on.pick: List<Int>,
  ...MultiSelect,
) {
  live chosen = options(@picker.chosen(offered, session.basket))
  live matches = options(offered.filter(((_, name)) => text_search.contains(name, @picker.search)))

  <MultiSelect
    id="field-{field.name}"
    aria-invalid={editor.mistake_in(field) is not none}
    aria-describedby="note-{field.name}"
    chosen={@chosen}
    options={@matches}
    on.search={@picker.search = value}
    on.change={
      on.pick(value.filter_map(it => it.value.to_int()))
      editor.forget_mistakes()
    }
    ...
  />
  <Doubts field={field} picked={edit @picker.picked}/>
  <FieldNote field={field} hint={hint}/>
}

fn options(entries: [(Int, Text)]) -> List<Option> {
  entries.map(((id, name)) => Option { value: "{id}", label: name })
}

// Picking again settles a doubt, and so does this button if there's nothing that she wants instead.
view Doubts(field: Field, edit picked: Picks) {
  if not @picked.names_in_doubt(session.basket).is_empty() {
    <DoubtNote picked={@picked}/>
    <button
      type="button"
      class="small leave-out"
      on.click={
        @picked.drop_doubts(session.basket)
        editor.forget_mistakes()
        Window.focus("field-{field.name}")
      }
    >
      "Leave out"
    </button>
  }
}
