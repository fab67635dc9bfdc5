# The player.
hero: 100 health, carries a sword
