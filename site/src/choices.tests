expect portions([]) == [[]]
expect portions([2, 0, 1]) == [[0, 0, 0], [0, 0, 1], [1, 0, 0], [1, 0, 1], [2, 0, 0], [2, 0, 1]]
expect remainder([1, 0, 1], [3, 2, 1]) == [2, 2, 0]
expect sublists([1, 2, 3]) == [[], [3], [2], [2, 3], [1], [1, 3], [1, 2], [1, 2, 3]]
