expect count([]) == exact.of(1)
expect count([1, 1, 1, 1]) == exact.of(24)
expect count([1, 4, 4, 2]) == exact.of(34_650)  // The arrangements of MISSISSIPPI.
expect "{count([50, 50])}" == "100891344545564193334812497256"
