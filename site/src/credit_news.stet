// What a tip has to say about store credit, which is kept apart from its figures of money.

pub type CreditNews =
  | same
  | rises(from: Int, to: Int)
  | falls(from: Int, to: Int, is_more_than_saved: Bool)
  // The basket has no room for the item, so the page couldn't go on to show a figure.
  | may_change

// `saved` is the money that the item saves now.
pub fn CreditNews.between(from: Int, to: Int, saved: Int) -> CreditNews {
  if to == from { return :same }
  if to > from { :rises(from, to) } else { :falls(from, to, from - to > saved) }
}
