// How much of a voucher falls on some of the items that it covers, in whole rupiah.
import ./rupiah { Total }
import ./vouchers { Reward }

// The reward comes off `whole`, and this is the share of items that make up `part` of that. It's
// rounded up, but never to more than the reward would take off those items alone.
pub fn share_of(reward: Reward, part: Total, whole: Total) -> Total {
  proved require part <= whole
  claim never panics

  spec worth = reward.worth(whole)
  claim result <= part and result <= worth and worth - result <= whole - part

  // It's less than a rupiah from the exact share, so one that comes out whole is exact.
  claim whole == 0 or (result - 1) * whole < worth * part < (result + 1) * whole

  if part == 0 { return 0 }
  rounded_up = (i128(reward.worth(whole)) * part + whole - 1) / whole
  min(Total(rounded_up), reward.worth(part))
}
