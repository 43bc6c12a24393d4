# Rock Through the Crushers
This is a library for a quarry office's C program. It answers the question that the weighbridge clerk is asked all day: when will there be enough of one stone size to load?

You describe your crushers, screens and stockpiles, and the library runs the plant a minute at a time. It breaks rock into size classes, sends oversize round again, and clogs screens when the feed is wet. It tells you what's on each pile, when each truck will be loaded, and what unwanted sizes pile up meanwhile. It can also put stone aside for a booked truck, and record stone that's carted from one pile to another.

- [Ask when one truck can load](#ask-when-one-truck-can-load)
- [Try a whole day](#try-a-whole-day)
- [The calls](#the-calls)
- [Using the calls](#using-the-calls)
- [How it models the plant](#how-it-models-the-plant)
- [Limits](#limits)
- [What's proved](#whats-proved)
- [What's only tested](#whats-only-tested)
- [Changing the library](#changing-the-library)

## Ask when one truck can load
This program describes a small plant, in which a screen sends lumps back to a crusher and everything else to a pile. It then asks when a truck could load 28 tonnes. Save it in this folder as one_truck.c.

```c
#include <inttypes.h>
#include <stdio.h>
#include <stdlib.h>

#include "crushers.h"

// A list is its items, its size, and a capacity of 0, since the library doesn't own it.
#define LIST(array) {array, sizeof array / sizeof *array, 0}

static void give_up(const crushers_Problem *problem) {
  crushers_Text text = crushers_describe(problem);
  fprintf(stderr, "%.*s\n", (int)text.size, text.data);
  crushers_drop_Text(&text);
  exit(1);
}

int main(void) {
  // There are three size classes: dust up to 4 mm, chips up to 20 mm, and lumps.
  int64_t sieves[] = {4000, 20000, 200000};
  int64_t rock[] = {0, 0, 100}, crushed[] = {20, 60, 20};

  enum { CRUSHER, SCREEN, PILE };
  crushers_StationSpec stations[] = {
    [CRUSHER] = {.kind = crushers_StationSpec_crusher,
                 .crusher = {.bin_kg = 10000, .tonnes_per_hour = 150, .setting_microns = 20000,
                             .product = LIST(crushed), .outlet = SCREEN}},
    [SCREEN] = {.kind = crushers_StationSpec_screen,
                .screen = {.bin_kg = 10000, .tonnes_per_hour = 200, .mesh_microns = 20000,
                           .efficiency_percent = 95, .oversize_outlet = CRUSHER, .undersize_outlet = PILE}},
    [PILE] = {.kind = crushers_StationSpec_pile, .pile = {.capacity_kg = 500000}},
  };

  // Minutes are counted from midnight here. The plant starts at 07:00, and is fed 100 t/h.
  int64_t now = 7 * 60;
  crushers_Layout layout = {.sieve_microns = LIST(sieves), .stations = LIST(stations), .feed_into = CRUSHER};
  crushers_PlantOrProblem plant = crushers_Plant_new(&layout, now);
  if (plant.kind == crushers_PlantOrProblem_failed) give_up(&plant.failed);

  crushers_FeedSpec feed = {.from_minute = now, .tonnes_per_hour = 100, .grading = LIST(rock)};
  crushers_NothingOrProblem fed = crushers_Plant_set_feeds(&plant.ok, (crushers_FeedSpecSlice){&feed, 1});
  if (fed.kind == crushers_NothingOrProblem_failed) give_up(&fed.failed);

  // The truck is here now, and accepts up to 30% dust. No others are expected before 16:00.
  crushers_Limit limits[] = {{.sieve_microns = 4000, .min_percent_passing = 0, .max_percent_passing = 30}};
  crushers_Collection truck = {.arrives_minute = now, .order = {.kg = 28000, .limits = LIST(limits)}};
  crushers_Plan plan = {.loader_tonnes_per_hour = 300, .until_minute = 16 * 60};
  crushers_QuoteOrProblem quote = crushers_Plant_quote(&plant.ok, &plan, &truck);
  if (quote.kind == crushers_QuoteOrProblem_failed) give_up(&quote.failed);

  if (quote.ok.outlook.kind == crushers_Outlook_loads) {
    int64_t minute = quote.ok.outlook.loads.starts_minute;
    printf("The truck can load at %02" PRId64 ":%02" PRId64 ".\n", minute / 60, minute % 60);
  } else {
    puts("The truck can't load today.");
  }

  crushers_drop_Quote(&quote.ok);
  crushers_drop_Plant(&plant.ok);
}
```

These commands build the library into out/, and then build and run the program.

```sh
stet release crushers.stet --lib c -o out
cc -O2 -iquote out one_truck.c out/crushers_rt.c out/libcrushers.a -pthread -o out/one_truck
out/one_truck
```

It prints this.

```text
The truck can load at 07:18.
```

## Try a whole day
hosts/c/weighbridge.c prints the clerk's board for a sample quarry, on a dry day, a rainy one, or a rainy one with a booking. Once the library is built, run these.

    cc -O2 -iquote out hosts/c/weighbridge.c out/crushers_rt.c out/libcrushers.a -pthread -o out/weighbridge
    out/weighbridge
    out/weighbridge rain
    out/weighbridge booked

The board shows the piles, the expected trucks, and quotes such as this one.

    If one more truck came now
      28 t of 20 mm  loads 07:38-07:44 from the 20 mm pile
          meanwhile the 10 mm pile gains 4.7 t
          meanwhile the dust bin gains 3.5 t
          it would hold up #102

To start your own program, copy that file and hosts/c/quarry.h, which describes the plant.

## The calls
| `crushers_Plant_…` | What it does |
|-|-|
| `new` | Makes a plant from your sieves, machines and piles |
| `set_feeds` | Says how much rock comes, from when, and how wet it is |
| `run_until` | Brings the plant up to a minute |
| `clean_screen` | Records that the crew has cleared a mesh |
| `offers` | Lists the piles whose loose stone could fill an order now |
| `load` | Takes the weight that was ordered from one of those, when loading starts |
| `book` | Opens a booking, with a ticket number, a pile, an order and a first minute |
| `collect` | Puts a ticket's set-aside stone on its truck, when loading starts |
| `cancel` | Closes a booking, and makes any of its stone loose again |
| `move` | Records that a weight of one pile's loose stone has been carted to another, and gives its weight by class |
| `report` | Gives the weight and the size mixture in each machine and pile, what's loose, what's stopped or held back, and the open bookings |
| `forecast` | Gives each expected truck's loading time, or why it has none, when piles fill, when each machine or the feed is first held back, and when each booking's stone is set aside |
| `quote` | Says when one more truck could load, what piles up meanwhile, which trucks it would hold up, and which bookings' stone it would delay |

Weights are in kilograms, sizes in microns, and times in minutes from any start that you choose. A bad number is refused with a problem, which `crushers_describe` puts into words. Free each result with its `crushers_drop_…`. out/crushers.h documents each field, and NOTES.md has the finer rules, such as how ties are settled.

## Using the calls
### Curves and gradings
Give a crusher's curve and a feed's grading as each class's own part, finest first. Makers print percent passing, so take the differences: [18, 40, 75, 98, 100, 100] becomes [18, 22, 35, 23, 2, 0]. A list that never falls, ends at 100 and totals more than 100 is refused, since it looks like percent passing. If your parts really have that shape, scale them, for example by doubling each. Percent passing of any other shape isn't caught, such as a list that ends at 99 or is coarsest first. A pile's stock is in kilograms, and may have any shape.

### Feeds
`set_feeds` replaces the schedule. If its first feed starts after the plant's current minute, the feed that's in force goes on until then, with its own rate, moisture and grading, so you can enter just the coming rain. Old feeds that hadn't started are dropped, and that includes breaks. A schedule that starts now or earlier takes over at once, and an empty one stops the feed.

### Orders and loads
An order has a weight and some limits. Each limit gives the least and the most of the stone, in whole percent by weight, that may pass one sieve. A pile that's exactly on a limit meets it.

Call `load` when a truck's loading starts, for the weight that was ordered, as forecasts assume. Then set the plan's `loader_free_minute` to when the truck will be full. Don't wait until it's weighed out: in rain, the pile may be outside the order's limits by then, and the load would be refused.

### Forecasts and quotes
A plan lists the trucks that you expect, the loader's rate, and the last minute that you care about. `forecast` and `quote` play it out on a copy of the plant, and change nothing. There's one loader, which takes the truck that has waited longest of those whose stone is ready.

A quote's `delayed_tickets` has each open booking whose stone would be set aside later with the extra truck than without it, or no longer by the plan's end. They're in the order booked, whether or not their trucks are in the plan. A booking that gets no stone by the plan's end either way isn't listed, so let the plan run past the bookings that matter.

### Bookings
Call `book` to have an order's stone set aside on one pile. For a booked truck, set its `ticket` in the plan or the quote, and call `collect` in place of `load`. Leave `ticket` zeroed for an ordinary truck.

### Moves
Call `move` when the crew shifts stone, with the pile that it's from, the pile that it goes to, and the weight. It's refused whole unless those are two different piles, the first has that much loose stone, and the second has room for it. Like a load, it's also refused while a booking is waiting on the first pile. A plan can't include a move.

## How it models the plant
### Machines
- **A size class** is the stone that passes one of your sieves, and not the next finer one. Every bin is evenly mixed, and so is a pile's loose stone.
- **Each minute** the feed is tipped, and then each machine in turn works up to its rate.
- **A crusher** lets through the classes within its setting. Each larger class breaks in the proportions of the crusher's product curve, leaving out the part that's larger than that class.
- **A screen** passes a share of the stone that fits its mesh: its efficiency, times the part of the mesh that's open. The rest rides over. While it works, wet feed clogs it and dry feed clears it.
- **Stopped** means that a machine feeds a full bin.

### Loops
- **A loop** takes in fresh stone only until it's half full, which leaves room for what comes back. Its smallest circuit sets that limit, so a side circuit with small bins can slow the whole loop. Larger bins on that circuit cure it.
- **Held back** means that a loop's limit cost a machine, or the feed, some work in a minute. Look first for a full bin or a slow machine beyond the loop that it feeds, since either backs stone up into the loop. A report doesn't flag a slow machine, so look for the last one whose bin stays nearly full. If there's neither, look in the loop itself: a mesh may be clogged, or a crusher set too wide.

### Piles
- **A booking** has its whole weight set aside on its pile, once its first minute has come and there's enough loose stone within its limits. That stone still takes up room, but nothing mixes with it.
- **A waiting booking** is one whose minute has come, whose limits the loose stone meets, and which the pile could hold beside what's set aside. Waiting bookings are served by first minute, and then in the order booked. Meanwhile the pile is **spoken for**, and ordinary trucks can't load from it, nor can its stone be moved, even if no more stone is coming. Cancel the booking to free it.
- **A pile with no loose stone** is judged by all that's set aside there, but only to explain an answer. If that mixture is within an order's limits, the truck is told "too little stone" and not "no such stone", and a quote doesn't list the pile as unwanted.
- **A move** is mixed as a load would be, and joins the second pile's loose stone, however different that is. It takes no time, doesn't use the loader, and counts as neither fed nor trucked. The second pile then serves its bookings, and the first doesn't. The layout needn't join them, and a spare pile needs nothing leading to it.

## Limits
- **Rounding can tip a pile over a limit.** An order's limits are exact, so rounding a load or a move to whole kilograms can put a pile that's exactly on one outside it. A weight in whole hundreds of kilograms never does.
- **A new setting needs its own curve.** A crusher's setting only says which classes fall through unbroken, so two settings between the same sieves make the same stone.
- **A truck's past minute is its place in the queue,** in a quote too. An enquiry should give the current minute, or it will go ahead of trucks that are already waiting.
- **A move records what the crew did,** even if it spoils a booking's pile, or takes its stone before its first minute.
- **Set-aside stone can fill a pile,** and stop the plant, until it's collected or cancelled.
- **Nothing is saved.** After a restart, making the same calls again, in order, rebuilds the same plant.
- **The times are only as good as your curves and rates.** They haven't been compared with a real plant.
- **Long plans are slow, but aren't refused.** A forecast or a quote runs to the plan's `until_minute`, however soon the trucks load, so a minute of a billion would take many minutes. Each open booking, and each truck that's left waiting, also costs a little every minute.

These are forecasts for the sample quarry. A quote takes twice as long.

| The plan | Its forecast takes about |
|-|-|
| A day | 2 ms |
| A month | 40 ms |
| A month, with a booked truck served every quarter of an hour | 0.3 s |
| A week, with a truck every quarter of an hour that can't be served, booked or not | 0.2 s |
| A month of those | 4 s |
| Four months of those | A minute |

## What's proved
Stet's compiler proves these for every call that returns, with the capacities and outlets in the layout that you gave. They don't say how much stone is made, or how soon.

### Stone
- Every kilogram fed in is in a machine, a pile or a truck. Only `load` and `collect` put any on a truck. A report's weights add up that way, and it shows each station's real mixture.
- Crushing doesn't change stone's weight, and whatever passed a sieve before still does. Nothing else makes stone larger either.
- Nothing holds more than its capacity, and the feed and the machines only send stone where the layout leads.

### Feeds
- Giving a schedule shifts no stone, and changes no machine or booking. If it starts later, the feed that's in force stays so, just as it is, until that first minute.

### Machines and loops
- A machine does nothing in its turn if a bin that it feeds is full, and no rock is tipped into a full bin. A report calls a station full exactly when it is, and stopped exactly when it feeds a full bin.
- However little stone there is, crushing breaks some of each class that it can, and sieving passes some if any can fall through.
- The machines on any circuit are at most half full between them, so they can never all be waiting for each other's bins.
- In its turn, a machine or the feed counts as held back exactly when a loop's limit makes it send on less stone.
- Nothing is held back on a new plant, and a pile never is. Only running another minute changes what's held back.

### Loads and moves
- `offers` lists exactly the piles that have enough loose stone within the order's limits, and no waiting booking. No ordinary load, real or forecast, is taken from any other pile.
- A load has the weight that was ordered, and is within the limits to half a kilogram. `load` takes just that stone, from the pile that you named.
- A move adds to one pile exactly what it takes from the other, class by class, and no other station gains or loses any. `move` returns just that stone. It has the weight that you gave, and the first pile's loose mixture, to half a kilogram at each sieve.
- A move takes no time, and counts as neither fed nor trucked. It never takes stone that's set aside, or any from a pile that a booking is waiting on. Only the second pile's bookings are served.

### Bookings
- Stone that's set aside has its booking's weight, and is within its limits to half a kilogram. It stays on its pile, exactly as it is, until that ticket is collected or cancelled. `collect` gives just that stone. A report shows each open booking, and what's loose.
- Stone is only set aside for a waiting booking with none waiting ahead of it. A booking stops waiting if rain or a move takes the pile outside its limits, and others can then have that stone.
- Once a pile has been served, the first booking that's still waiting there has too little stone. A pile is served at each new minute, and after each booking, cancellation or move to it.
- A full pile that has just been served has no waiting booking, so its loose stone is for sale.

### Forecasts and quotes
- Neither loads a truck before it arrives, in the past, or before the plan says that the loader is free. No two of a forecast's loadings overlap.
- If either loads a booked truck, that's from its own pile, not before its first minute, and with its own stone if that's set aside already.
- A forecast lists each open booking, in the order booked. It lists what's held back earliest first, never twice, and only at minutes that it runs.
- A quote never lists the pile that its truck loads from as unwanted, and each gain that it lists is the sum of its size classes.

### Which calls are accepted
- `run_until`, `offers`, `forecast` and `quote` accept every call whose numbers are valid. Each ticket that a truck names also has to be open, be for the same order, and be named only once.
- `load` accepts every valid order from a pile that's offered for it.
- `book` accepts just the valid bookings that have a free number, and that the pile could hold. `cancel` accepts just the open tickets, and `collect` just those whose stone is set aside.
- `move` accepts just the moves of 1 kg or more between two different piles, where the first has the loose stone and no waiting booking, and the second has the room.
- A refused `set_feeds`, `run_until`, `load`, `book`, `collect`, `cancel` or `move` changes nothing.

### Crashes
No index or sum in the library's own code can fail, apart from three totals that are checked at run time: all that's been fed in, all that one machine has handled, and the bins along one route. If one reached 2^63 kg, or memory ran out, it would end your program. To survive that, use `crushers_TRY`, which out/crushers_rt.h describes. The proofs take Stet's standard library and its C glue on trust.

## What's only tested
These are checked on examples, and aren't proved. Most are tried on plants that are wired at random, as well as on worked cases.

### Stone and machines
- A pile starts with the stock that you gave.
- Each machine uses your setting, curve or mesh, and sends the result to the right outlet.
- The right amounts are fed, crushed, sieved, clogged and scoured. After every call, they have to match a plain model to the kilogram, which knows about rates, full bins and loop limits. That model rounds as the library does, so another in C, which doesn't round, checks the sample quarry while it keeps up with its feed.
- The library finds which feed is in force, and a new schedule's feeds take over when they start.

### Loops
- Only real loops have a limit, and it's no tighter than "How it models the plant" says.
- What's held back in each machine's turn reaches the report. The plain model checks that by taking each turn again with no loops.
- Stone gets out of a loop. A plant that has backed up takes in rock and delivers stone again, once its piles and meshes are cleared, and its machines run empty once the feed stops. That's tried on loops with a way out. A loop with none can keep out the feed for good, as NOTES.md says.

### Bookings, forecasts and quotes
- A booking's stone is mixed as a load would be, and a report gives the right minute for it.
- A forecast is what happens on a day that goes as planned. That covers when each truck loads and from which pile, how long that takes, why one doesn't, when piles fill, what's first held back when, and when stone is set aside. Asking again later that day gives each truck the same answer.
- A quote agrees with the forecast. It lists the right piles alongside, with the right gains, and just the trucks that it holds up and the bookings that it delays.

### Calling it from C
- Bad layouts and feeds are refused, including percent passing, and each refusal gives the right problem.
- The sample's way of calling `load` gives each truck the stone that it was promised, wet or dry, and so does its way of calling `collect` on the `booked` day.
- No call leaks memory.

## Changing the library
Run `stet prove --thorough` to check the proofs, and `stet test --thorough --scripts` to run the tests, including those in C. NOTES.md has the rules that must always hold.

| To find | Look in |
|-|-|
| The plant, and the order of each minute | src/plant.stet |
| A machine's turn, and how much it may send | src/turns.stet and src/flow.stet |
| Whether a pile can supply an order | src/supply.stet |
| Loads, bookings and moves | src/loading.stet, src/booking.stet and src/moving.stet |
| Plans, and how they're played out | src/plan.stet and src/trial.stet |
| The answers that the office reads | src/report.stet, src/forecast.stet and src/quote.stet |
| What the tests compare the library with | src/model.tests, src/foreman.tests and hosts/c/model.h |
