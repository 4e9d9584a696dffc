// Audits a search for short round trips, before and after its faulty moves are taken out.

import moveaudit

import ./tours

fn main() {
  states = tours.all_tours(7)
  Console.print("{moveaudit.audit(states, tours.length, tours.first_draft)}\n")
  Console.print("{moveaudit.audit(states, tours.length, tours.mended)}")
}
