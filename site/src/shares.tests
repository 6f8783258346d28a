test share_of {
  :flat(40_000), 150_000, 200_000                     => 30_000
  :flat(100), 1000, 3000                              => 34
  :flat(100), 0, 0                                    => 0
  :flat(5000), 1000, 3000                             => 1000
  :percent(10, none), 1005, 3000                      => 100
  :percent(10, none), 1000, 3009                      => 100
  :percent(10, 200), 1005, 3000                       => 67
  :flat(999_999_999), 90_000_000_000, 100_000_000_000 => 900_000_000
}
