// How much of a voucher falls on some of the items that it covers, in whole rupiah.
import ./rupiah { Total }
import ./vouchers { Reward }

// The reward comes off `whole`, and this is the share of items that make up `part` of that. It's
// rounded up, but never to more than the reward would take off those items alone.
pub spec fn rounded_share(reward: Reward, part: Total, whole: Total) -> Int {
  require part <= whole

  spec worth = reward.worth(whole)
  claim 0 <= result <= part and result <= worth and worth - result <= whole - part

  // It's less than a rupiah from the exact share, so one that comes out whole is exact.
  claim whole == 0 or (result - 1) * whole < worth * part < (result + 1) * whole

  if part == 0 { return 0 }
  min((reward.worth(whole) * part).ceil_div(whole), reward.worth(part))
}

pub fn share_of(reward: Reward, part: Total, whole: Total) -> Total {
  require part <= whole
  claim never panics
  claim result == rounded_share(reward, part, whole)

  if part == 0 { return 0 }
  rounded_up = (i128(reward.worth(whole)) * part + whole - 1) / whole
  Total(min(rounded_up, reward.worth(part)))
}

// The rest of this file shows that the rounding never leaves less of a price when prices rise.

pub proof fn worth_grows_slower(reward: Reward, low: Total, high: Total) {
  require low <= high
  claim 0 <= reward.worth(high) - reward.worth(low) <= high - low
}

pub proof fn share_grows_slower(reward: Reward, low: Total, high: Total, whole: Total) {
  require low <= high <= whole
  claim rounded_share(reward, high, whole) - rounded_share(reward, low, whole) <= high - low
}

// When other items get dearer, a part's share can only fall, and by no more than the rise in what's
// left of the whole.
pub proof fn others_draw_off_a_share(reward: Reward, part: Total, low: Total, high: Total) {
  require part <= low <= high

  spec fall = rounded_share(reward, part, low) - rounded_share(reward, part, high)
  claim fall >= 0
  claim fall <= (high - reward.worth(high)) - (low - reward.worth(low))

  worth_grows_slower(reward, low, high)
  if part == 0 { return }
  if reward.worth(low) < reward.worth(high) {
    // It's below its cap, so the part had all that it would get alone.
    prove (reward.worth(part) - 1) * low < reward.worth(low) * part
  }
}
