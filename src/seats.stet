// Keeps room for terminals and captains. Anyone can connect and stay, so a client that hasn't
// signed in needs a seat, and there are fewer seats than connections.
import ./refusal { Refusal }

pub shared port Seats = Stand { occupy, vacate }

pub type Stand { free_seats: Int }

// A quarter of the connections have no seat.
pub fn Stand.new(max_connections: Int) -> Stand {
  Stand { free_seats: max_connections - max_connections.ceil_div(4) }
}

// However a connection ends, its seat is dropped, and that frees it.
pub unique type Seat {} cleanup Seats.vacate()

fn Stand.occupy(edit self) -> Seat? {
  if @free_seats <= 0 { return none }
  @free_seats -= 1
  Seat {}
}

fn Stand.vacate(edit self) { @free_seats += 1 }

pub fn find_seat() -> Seat { Seats.occupy() else fail Refusal.unavailable }
