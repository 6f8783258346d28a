// Points out where buying a little more would lower the total.
import icons { Icon }
import worker
import ./basket { Basket, Shop }
import ./credit_news { CreditNews }
import ./drafts { ItemDraft }
import ./editor
import ./picks { Picks }
import ./rupiah { digits, rp }
import ./session
import ./staircase { percent }
import ./tips { NewItem, Suggestion, Tip, tips_for }
import ./vouchers { Voucher }

pub view Tips() {
  var tips: List<Tip> = []
  var worked_from: Basket? = none

  // On the largest baskets this takes seconds, so it's kept off the page's thread.
  task find_tips {
    restart on session.basket

    basket = copy session.basket
    @tips = await worker.run(() => tips_for(basket)) else tips_for(basket)
    @worked_from = basket
  }

  // The last tips keep their place until the new ones come, but can't be acted on.
  is_stale = @worked_from != session.basket

  if @tips.first() is some(best) {
    <section class="tips sheet" aria-label="Top-ups" aria-busy={is_stale} inert={is_stale}>
      <TipCard tip={best}/>
      if @tips.size > 1 {
        <details>
          <summary>
            "It also works at {(@tips.size - 1).with_noun("other shop", "other shops")}"
          </summary>
          for tip in @tips[1..] key tip.shop.id { <TipCard tip={tip}/> }
        </details>
      }
    </section>
  }
}

view TipCard(tip: Tip) {
  if tip.new_item is some(offer) {
    <NewItemCard shop={tip.shop} offer={offer} suggestion={tip.suggestion}/>
  } else if tip.suggestion is some(suggestion) {
    <div class="tip">
      <div class="words">
        <Headline added="1 {suggestion.item.name}" shop={tip.shop} gain={suggestion.gain}/>
        <div class="row"><SuggestionGroup suggestion={suggestion}/></div>
      </div>
    </div>
  }
}

view Headline(added: Str, shop: Shop, gain: Int) {
  <h2><Icon name={icons.lightbulb}/>"Add {added} at {shop.name}, and pay {rp(gain)} less"</h2>
}

view NewItemCard(shop: Shop, offer: NewItem, suggestion: Suggestion?) {
  least = offer.top_up.least
  added = "a new item of {rp(least)}"

  <div class="tip">
    <div class="words">
      <Headline added={rp(least)} shop={shop} gain={offer.gain}/>
      <p>{explanation(offer)}</p>
      for condition in conditions(offer) { <p class="condition">{condition}</p> }
      if offer.takes_two_orders { <SplitLine added={added} paid={offer.top_up.paid}/> }
      <CreditLine news={offer.credit} added={added}/>
      <div class="row">
        if suggestion is some(listed) { <SuggestionGroup suggestion={listed}/> }
        if offer.has_room {
          <button
            class="small"
            on.click={editor.open(:item(ItemDraft {
              shop: Picks.of_shop(shop),
              price: digits(least),
            }))}
          >
            "Add a new item…"
          </button>
        }
      </div>
      if not offer.has_room {
        <small>
          "There's no room here for a new item. "
          "To make some, enter things that should stay together as one item."
        </small>
      }
    </div>
    <Scales offer={offer}/>
  </div>
}

// A listed item has a price of its own, and so its own lines on orders and on credit.
view SuggestionGroup(suggestion: Suggestion) {
  added = "1 {suggestion.item.name}"

  <div class="suggestion" role="group" aria-label="Suggested item">
    <button class="small primary" on.click={add(suggestion)}>
      "Add {added}, and pay {rp(suggestion.paid)}"
    </button>
    if suggestion.takes_two_orders { <SplitLine added={added} paid={suggestion.paid}/> }
    <CreditLine news={suggestion.credit} added={added}/>
  </div>
}

view SplitLine(added: Str, paid: Int) {
  <p class="split">"With {added}, paying {rp(paid)} takes two orders."</p>
}

view CreditLine(news: CreditNews, added: Str) {
  sentence = credit_sentence(news) else return

  <div class="credit">
    <Icon name={icons.coins}/>
    <span><small>"If you add {added}:"</small><b>{sentence}</b></span>
  </div>
}

fn credit_sentence(news: CreditNews) -> Text? {
  match news {
    :same => none
    :rises(from, to) => "Store credit for later rises from {rp(from)} to {rp(to)}."
    :falls(from, to, is_more_than_saved) => {
      warning = if is_more_than_saved { " That's more than you save now." } else { "" }
      "Store credit for later falls from {rp(from)} to {rp(to)}.{warning}"
    }
    :may_change => "Your store credit for later may change."
  }
}

// Weighs what the top-up costs against what it unlocks.
view Scales(offer: NewItem) {
  unlocked = offer.costs + offer.gain

  <dl class="scales">
    <dt>
      if offer.costs > offer.top_up.least { "Costs, shipped" } else { "Costs" }
    </dt>
    <dd class="amount">{rp(offer.costs)}</dd>
    <dd class="gauge costs" aria-hidden="true" style.width="{percent(offer.costs, unlocked)}%"></dd>
    <dt>"Unlocks"</dt>
    <dd class="amount">{rp(unlocked)}</dd>
    <dd class="gauge unlocks" aria-hidden="true"></dd>
    <dt class="then">"You'd pay"</dt>
    <dd class="amount then">{rp(offer.top_up.paid)}</dd>
  </dl>
}

fn explanation(offer: NewItem) -> Text {
  (least, most) = (offer.top_up.least, offer.top_up.most)
  why = if offer.unlocks.is_empty() {
    "That allows a cheaper checkout with no other voucher."
  } else {
    "That brings in {offer.unlocks.map(it => it.name).join(" and ")}."
  }

  if least == most { return why }
  "{why} Any item from {rp(least)} to {rp(most)} lowers the total."
}

fn conditions(offer: NewItem) -> List<Text> {
  [
    clause(offer.must_suit, "accepts", "accept").map(it => "The item must be one that {it}."),
    clause(offer.must_miss, "doesn't cover", "don't cover")
      .map(it => "These figures are for an item that {it}."),
  ].filter_map(it => it)
}

// Such as "Diskon and Koin accept". There's nothing to say of no vouchers.
fn clause(held: [Voucher], of_one: Str, of_many: Str) -> Text? {
  last = (try held.last()).name
  others = held[..held.size - 1].map(it => it.name)
  if others.is_empty() { "{last} {of_one}" } else { "{others.join(", ")} and {last} {of_many}" }
}

fn add(suggestion: Suggestion) {
  session.try_change(it => it.put_item(suggestion.item, seen: suggestion.listed))
}
