// Words that several views share.
import ./basket { Refusal }
import ./rupiah { rp }
import ./vouchers { Kind, Voucher }

// The style sheets color a voucher by this name.
pub table tone(kind: Kind) -> Literal {
  :shop(_)  => "shop"
  :discount => "discount"
  :shipping => "shipping"
  :cashback => "cashback"
}

// Such as "25% off, up to Rp50.000".
pub fn reward_of(voucher: Voucher) -> Text {
  what = match voucher.kind {
    :shop(_) | :discount => "off"
    :shipping => "off shipping"
    :cashback => "back as credit"
  }

  match voucher.reward {
    :flat(amount) => "{rp(amount)} {what}"
    :percent(rate, none) => "{rate}% {what}"
    :percent(rate, some(cap)) => "{rate}% {what}, up to {rp(cap)}"
  }
}

// Such as "Min. Rp200.000 after shop vouchers".
pub fn minimum_of(voucher: Voucher) -> Text {
  if voucher.minimum == 0 { return "No minimum spend" }
  "Min. {rp(voucher.minimum)} {stage_of(voucher)}"
}

pub fn stage_of(voucher: Voucher) -> Str {
  if voucher.kind is :shop(_) { "in this shop" } else { voucher.stage.words }
}

pub fn refusal_of(refusal: Refusal) -> Text {
  match refusal {
    :too_many_shops => "There's room for {basket.max_shops} shops."
    :too_many_items => "There's room for {basket.max_items} items."
    :too_many_vouchers => "There's room for {basket.max_vouchers} vouchers."
    :too_many_splits => "That's too many ways to split the basket to try them all. "
      + "Enter things that should stay together as one item."
    :mismatched => "That shop is no longer in the basket."
  }
}
