# The last fight.
dragon: 900 health, breathes fire
