// Breaks and sieves stone through a quarry's plant, for an office program in C. The calls on a
// plant are in src/plant.stet and its parts.

// A panic would end the office's program, so every index and sum has to be proved.
must only panic explicitly

import ./src/plant
import ./src/problem { Problem }

// Returns a message for the clerk.
export fn describe(refusal: Problem) -> Text {
  match refusal.subject {
    :plant => refusal.fault.message
    :station(at) => "station {at}: {refusal.fault.message}"
    :order => "the order: {refusal.fault.message}"
    :plan => "the plan: {refusal.fault.message}"
    :collection(at) => "collection {at}: {refusal.fault.message}"
    :feed(at) => "feed {at}: {refusal.fault.message}"
    :ticket(number) => "ticket {number}: {refusal.fault.message}"
    :move => "the move: {refusal.fault.message}"
  }
}
