// Says why a call was refused. C passes plain numbers, and they're checked here and not by their
// types, since a value that broke a type's range would stop the office's whole program.

import ./stone { Kg, Percent, max_kg }

pub table Fault  | message: Str {
  bad_sieves     | "there has to be a sieve, and each has to be above 0 and the one before"
  unknown_sieve  | "that size isn't one of the plant's sieves"
  bad_weight     | "a weight has to be from 1 kg to 3 million tonnes"
  bad_rate       | "a rate has to be from 1 to 3 million tonnes an hour, though a feed's may be 0"
  bad_percent    | "a percentage has to be from 0 to 100"
  bad_grading    | "a grading needs a part for each sieve, none below 0, that total 1 to 3 billion"
  bad_stock      | "a stock needs a weight for each sieve, none below 0, and has to fit in its pile"
  bad_setting    | "a crusher's setting has to be above 0"
  bad_outlet     | "each outlet has to lead to a different station, and not to the machine itself"
  bin_too_small  | "a machine's bin has to hold two minutes of its work"
  bad_feed_point | "the feed has to go into one of the stations"
  bad_minute     | "a minute has to be from 0 to a billion"
  in_the_past    | "the plant has already run past that minute"
  out_of_order   | "each feed has to start after the one before"
  not_a_screen   | "that station isn't a screen"
  crossed_limit  | "a limit's minimum is above its maximum"
  not_offered    | "it isn't a pile with enough stone within the order's limits"
  bad_ticket     | "a ticket's number has to be 1 or more"
  already_open   | "that ticket is open already"
  not_a_pile     | "that station isn't a pile"
  over_capacity  | "that's more than the pile can hold"
  not_open       | "that ticket isn't open"
  spoken_for     | "its loose stone is spoken for by a waiting booking"
  not_set_aside  | "its stone hasn't been set aside yet"
  named_twice    | "another truck names that ticket"
  other_order    | "that ticket was booked for a different order"
  same_pile      | "it has to go to a different pile"
  over_loose     | "that's more than the pile's loose stone"
  no_room        | "that's more than the pile has room for"
  not_by_class   | "this looks like percent passing, but each class's own part is wanted"
}

// What was wrong. A ticket has its own number, and any other is a position in the list that was
// passed.
pub type Subject =
  | plant
  | station(Int)
  | feed(Int)
  | order
  | plan
  | collection(Int)
  | ticket(Int)
  | move

pub data Problem { subject: Subject, fault: Fault }

// Runs `check`, and says what its failure was about.
pub fn checking<T>(subject: Subject, check: fn() -> T fails Fault) -> T fails Problem {
  check() catch fault { fail Problem { subject, fault } }
}

pub type TonnesPerHour = Int where 0 <= it <= max_kg / 1000

// The office chooses what minute 0 is. A billion leaves room to count from 1970.
pub const last_minute = 1_000_000_000

pub type Minute = Int where 0 <= it <= last_minute

pub fn checked_weight(kg: Int) -> Kg fails Fault {
  if not 1 <= kg <= max_kg { fail :bad_weight }
  kg
}

pub fn checked_rate(tonnes_per_hour: Int) -> TonnesPerHour fails Fault {
  if tonnes_per_hour == 0 { fail :bad_rate }
  TonnesPerHour.of(tonnes_per_hour) else fail :bad_rate
}

pub fn checked_percent(percent: Int) -> Percent fails Fault {
  Percent.of(percent) else fail :bad_percent
}

pub fn checked_minute(minute: Int) -> Minute fails Fault { Minute.of(minute) else fail :bad_minute }
