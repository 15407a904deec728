expect pattern_count(2) == 4 and pattern_count(8) == 256
expect pattern(5, 6) == [0, 0, 1, 1, 0]
expect numbered([1, 0, 1, 0, 0]) == [5, 3, 4, 2, 1]
expect numbered([0, 0, 0]) == [3, 2, 1]
