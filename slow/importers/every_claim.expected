true (1, 3) (2, 2)
5 3 (4, 0.8) [1, 3, 0, 2]
[0, 1, 2, 3]
[0, 1, 3, 2]
[1, 0, 3, 2]
[0, 3] (3, 2, 0.6666666666666666) (1, 2) (2, 0.6666666666666666)
true [1, 3, 0, 2]
(2, 2)
[1, 0, 3, 2]
[1, 0, 2, 3]
3 [1]
[1, 3, 0, 2]
[1, 0, 2, 3]
[1, 0, 3, 2]
[1, 3, 0, 2]
