// A league: one trainer's copy of the grid, and the shifts who compete on it.
import ./power/map { league_grid }

pub type LeagueName = Text
  where 1 <= it.char_count() <= 80 and not it.is_blank(),
    "must have 1 to 80 characters, and not be blank"

pub data Person { id: Text, name: Text }

// The house runs a station that has no shift.
pub data Seat { station: Text, shift: Person? = none }

pub data League { name: LeagueName, trainer: Person, seats: List<Seat> }

pub type Role = trainer | shift(station: Text)

pub fn League.new(take name: LeagueName, take trainer: Person) -> League {
  League { name, trainer, seats: league_grid.stations.map(station => Seat { station }) }
}

pub fn League.role_of(self, member_id: Str) -> Role? {
  claim (result is some(:trainer)) == (member_id == @trainer.id)
  claim if result is some(:shift(station)) {
    any seat in @seats {
      seat.station == station and seat.shift is some(it) and it.id == member_id
    }
  }

  if member_id == @trainer.id { return :trainer }
  seat = try @seats.first_where(seat => seat.shift is some(it) and it.id == member_id)
  :shift(seat.station)
}

pub fn League.member_ids(self) -> List<Text> {
  [@trainer.id] + @seats.filter_map(seat => copy seat.shift?.id)
}

// The league as it is once a shift has left.
pub fn League.without(self, member_id: Str) -> League {
  var league = copy self
  for edit seat in league.seats {
    if seat.shift?.id == member_id { seat.shift = none }
  }

  league
}
