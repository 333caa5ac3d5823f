// Uses the library without the command: builds a roster, cancels a leg and accepts a repair.
import repair { Desk, Flight, Leg, Roster, Rules, Seat }

// This stands for a copy of the reservation system's seat map, held in memory.
fn is_unsold(_leg: Leg, seat: Seat) -> Bool { seat.name != "1A" }

fn main() {
  var roster = Roster.new(Rules { min_connection: 30, max_duty: 720, min_rest: 600 })
  out = roster.add_leg("F1", Flight { from: "ORD", to: "DEN", departs: 360, arrives: 510 })
  back = roster.add_leg("F2", Flight { from: "DEN", to: "ORD", departs: 570, arrives: 720 })
  later = roster.add_leg("F3", Flight { from: "DEN", to: "ORD", departs: 600, arrives: 750 })
  for seat in ["1A", "1B"] { _ = roster.add_seat(later, seat) }
  pairing = roster.add_pairing("P1", "ORD", [:fly(out), :fly(back)])
  roster.cancel(back)

  var desk = Desk.new(roster, 3)
  desk.retry(pairing, is_unsold)
  Console.print(repair.offers_text(desk.roster, pairing, desk.offers_for(pairing)))
  desk.accept(pairing, 0, is_unsold)
  Console.print(repair.roster_text(desk.roster))
}
