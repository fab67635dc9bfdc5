# Where the game starts.
castle: 4 towers, 1 moat
