fn voucher(id: Int, kind: Kind, excludes: List<Int> = [], reach: Reach = :same_order) -> Voucher {
  Voucher { id, name: "V{id}", kind, reward: :flat(1000), excludes, reach }
}

test "a percentage is rounded down, and stops at its cap" {
  expect Reward.percent(15, 20_000).worth(99_999) == 14_999
  expect Reward.percent(15, 20_000).worth(200_000) == 20_000
  expect Reward.percent(15, none).worth(200_000) == 30_000
}

test "a flat voucher gives no change" {
  expect Reward.flat(20_000).worth(50_000) == 20_000
  expect Reward.flat(20_000).worth(12_000) == 12_000
}

test "an order takes one voucher of each kind, and one for each shop" {
  expect can_stack([voucher(1, :shop(1)), voucher(2, :shop(2)), voucher(3, :discount)])
  expect not can_stack([voucher(1, :shop(1)), voucher(2, :shipping), voucher(3, :shop(1))])
  expect can_pair([voucher(1, :discount)], [voucher(2, :discount)])
}

test "a voucher can't go on both orders" {
  expect not can_pair([voucher(1, :discount), voucher(2, :shipping)], [voucher(2, :shipping)])
}

test "an exclusion holds both ways, as far as it reaches" (reach: Reach) {
  (strict, other) = (voucher(1, :discount, excludes: [2], reach: reach), voucher(2, :shipping))
  expect not can_stack([strict, other]) and not can_stack([other, strict])
  expect can_pair([strict], [other]) == (reach == :same_order)
  expect can_pair([other], [strict]) == (reach == :same_order)
}
