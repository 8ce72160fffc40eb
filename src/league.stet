// A league: one trainer's copy of the grid, and the shifts who compete on it.

pub type LeagueName = Text
  where 1 <= it.char_count() <= 80 and not it.is_blank(),
    "must have 1 to 80 characters, and not be blank"

pub data League { name: LeagueName, trainer: Text }
