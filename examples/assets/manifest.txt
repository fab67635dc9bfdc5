# The assets that go in the pack.
hero
castle
dragon
