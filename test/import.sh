#!/bin/sh
# Tests the library from another project. It runs in an empty folder.
set -eu

ln -s "$(cd "$(dirname "$0")/.." && pwd)" repair
readme="$PWD/repair/README.md"

# Prints README.md's block of this kind.
block() { sed -n "/^\`\`\`$1\$/,/^\`\`\`\$/p" "$readme" | sed '1d;$d'; }

# README.md's steps and example run as shown.
eval "$(block sh)"
block stet > src/main.stet
stet run > out
block text | diff - out
sed 's,^import repair ,import crew/repair ,' ../repair/examples/library.stet | diff - src/main.stet

# So does all else that README.md says of the library.
cat > src/main.tests <<'END'
import idmap { Id }
import crew/repair {
  DayMistake, DecisionMistake, NotOnOffer, Pairing, Refusal, Repair, Review, Stale, Step, Window,
}

fn storm() -> (Roster, Id<Pairing>) {
  roster = repair.load_day("""
    min_connection 30
    max_duty 720
    min_rest 600
    leg F1 ORD DEN 06:00 08:00
    leg F2 DEN SFO 09:00 11:00
    leg F3 SFO ORD 13:00 17:00
    leg B ORD SFO 08:00 12:00
    leg C DEN ORD 09:30 11:40
    seats B 1A 1B
    seats C 1A 1B
    pairing P1 ORD F1 F2 F3
    cancel F2
    """)
  (roster, roster.broken_pairings()[0])
}

fn leg(roster: Roster, name: Text) -> Id<Leg> { roster.legs.find(name) else panic("no leg") }

test "a repair is found, applied and undone" {
  var (roster, id) = storm()
  [best] = repair.best_repairs(roster, id, 3, [], is_unsold) else panic("there's one")
  expect repair.dropped_legs(roster, best) == [leg(roster, "F3")]
  expect repair.apply(edit roster, best, (_, _) => false) fails Stale.no_seat("C")

  steps = [Step { leg: leg(roster, "C"), is_deadhead: true }]
  repair.apply(edit roster, Repair { ..best, steps }, is_unsold)
  expect roster.accepts.has(id)
  roster.undo(id)
  expect roster.undo(id) fails Refusal.nothing_to_undo
  expect Roster.new(Rules { ..roster.rules, max_late: 240 }).rules.max_late == 240
}

test "a desk takes decisions on repairs and trips" {
  var (roster, id) = storm()
  reserve = roster.add_reserve("R1", "ORD", Window { from: 0, until: 1400 })
  var desk = Desk.new(roster, 3)
  desk.retry(id, is_unsold)
  desk.reject(id, 0, is_unsold)
  expect desk.accept(id, 0, is_unsold) fails NotOnOffer {}

  desk.call(reserve, leg(roster, "F3"), is_unsold)
  expect desk.offers_for(reserve) == repair.best_trips(roster, reserve, none, 3, [], is_unsold)
  desk.accept(reserve, 0, is_unsold)
  desk.undo(reserve)
  desk.cancel(leg(roster, "B"))
  expect desk.roster.pairings.at(reserve).status == :on_call
}

test "every crew takes its best" {
  var (roster, _) = storm()
  _ = roster.add_reserve("R1", "ORD", Window { from: 0, until: 1400 })
  repair.accept_best(edit roster, is_unsold)
  expect repair.open_legs_text(roster) == "Legs with no crew\n  F3 SFO 13:00 -> ORD 17:00\n"
  repair.call_out_best(edit roster, is_unsold)
  expect roster.pairings.by_id.values.map(crew => crew.status) == [:repaired, :called_out]
}

test "a day's file and a scheduler's lines are read" {
  expect repair.load_day("fly away") fails DayMistake { .. }
  var review = Review.new(storm().0, 3)
  expect review.decide("fly away") fails DecisionMistake { .. }
  expect review.decide("accept P1") == "P1 is repaired.\n"
}
END
stet test
