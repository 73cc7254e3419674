0: 2 of 5
1: 3 of 5
item 2 is still waiting for item 0
[0, 3] 1 to 2
[1, 0, 2, 3]
[1, 0, 3, 2]
[1, 3, 0, 2]
item 1 is needed by item 3, which is done
[1, 3] [0]
[] 0.6
