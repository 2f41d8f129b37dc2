title: Should we move?

proposal move by Ana: Move to the canal warehouse
proposal stay by Kenji: Stay and refit

point rent by Ana: The warehouse costs a third less.
  supports move with lease
point lease: We can end our lease in June.
point heating by Kenji: Heating it would eat the saving.
  challenges rent + lease -> move
point near by Noor: We're near the station now.
  supports stay
