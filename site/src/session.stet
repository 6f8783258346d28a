// The page's state: the basket, which is saved in the browser, and what's worked out from it.
import storage
import ./basket { Basket }
import ./examples { Example }
import ./ranking { Goal }
import ./ways { Ways }

live saved = storage.slot("basket", Example.harbolnas.basket())
var goal = Goal.least_now

pub live basket = @saved.value
pub live ways = Ways.of(@basket)

// The way whose orders are drawn.
pub live shown = @ways.get(@goal)

pub fn show(chosen: Goal) { @goal = chosen }

pub fn start_from(fresh: Basket) {
  @saved.set(fresh)
  @goal = :least_now
}
