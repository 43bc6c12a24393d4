# Rock Through the Crushers
A library for a quarry office's C program. Describe your crushers, screens and stockpiles, and it runs the plant a minute at a time. It breaks rock into size classes, sends oversize round again, and clogs screens when the feed is wet. It tells the weighbridge clerk what's on each pile, when each truck will be loaded, and what unwanted sizes pile up meanwhile. It can also put stone aside for a booked truck, and record stone that's carted from one pile to another.

## Try it
    stet release crushers.stet --lib c -o out
    cc -O2 -iquote out hosts/c/weighbridge.c out/crushers_rt.c out/libcrushers.a -pthread -o out/weighbridge
    out/weighbridge
    out/weighbridge rain
    out/weighbridge booked

That prints the clerk's board for a sample quarry, which includes:

    If one more truck came now
      28 t of 20 mm  loads 07:38-07:44 from the 20 mm pile
          meanwhile the 10 mm pile gains 4.7 t
          meanwhile the dust bin gains 3.5 t
          it would hold up #102

If a loop slows the plant, the board also has lines such as "The jaw is held back by a loop at 09:54." On the `booked` day, which is the rainy one with a booking, it has "The stone for #106 is set aside at 09:00." There, the quote for 10 mm also says "it would delay the stone booked for #106".

To start your own program, copy hosts/c/quarry.h, which describes the plant, and hosts/c/weighbridge.c. out/crushers.h documents each field.

## The calls
| `crushers_Plant_…` | What it does |
|-|-|
| `new` | Makes a plant from your sieves, machines and piles |
| `set_feeds` | Says how much rock comes, from when, and how wet it is |
| `run_until` | Brings the plant up to a minute |
| `clean_screen` | Records that the crew has cleared a mesh |
| `offers` | Lists the piles whose loose stone could fill an order now |
| `load` | Takes the weight that was ordered from one of those, when loading starts |
| `book` | Opens a booking, with a ticket number, a pile, an order and a first minute |
| `collect` | Puts a ticket's set-aside stone on its truck, when loading starts |
| `cancel` | Closes a booking, and makes any of its stone loose again |
| `move` | Records that a weight of one pile's loose stone has been carted to another, and gives its weight by class |
| `report` | Gives the weight and the size mixture in each machine and pile, what's loose, what's stopped or held back, and the open bookings |
| `forecast` | Gives each expected truck's loading time, or why it has none, when piles fill, when each machine or the feed is first held back, and when each booking's stone is set aside |
| `quote` | Says when one more truck could load, what piles up meanwhile, which trucks it would hold up, and which bookings' stone it would delay |

Weights are in kilograms, sizes in microns, and times in minutes from any start that you choose. `forecast` and `quote` work on a copy, and change nothing. A bad number is refused with a problem, which `crushers_describe` puts into words. Free each result with its `crushers_drop_…`.

Give a crusher's curve and a feed's grading as each class's own part, finest first. Makers print percent passing, so take the differences: [18, 40, 75, 98, 100, 100] becomes [18, 22, 35, 23, 2, 0]. A list that never falls, ends at 100 and totals more than 100 is refused, since it looks like percent passing. If your parts really have that shape, scale them, for example by doubling each. Percent passing of any other shape isn't caught, such as a list that ends at 99 or is coarsest first. A pile's stock is in kilograms, and may have any shape.

`set_feeds` replaces the schedule. If its first feed starts after the plant's current minute, the feed that's in force goes on until then, with its own rate, moisture and grading, so you can enter just the coming rain. Old feeds that hadn't started are dropped, and that includes breaks. A schedule that starts now or earlier takes over at once, and an empty one stops the feed.

Call `load` when a truck's loading starts, for the weight that was ordered, as forecasts assume. Then set the plan's `loader_free_minute` to when the truck will be full. Don't wait until it's weighed out: in rain, the pile may be outside the order's limits by then, and the load would be refused.

For a booked truck, set its `ticket` in the plan or the quote, and call `collect` in place of `load`. Leave `ticket` zeroed for an ordinary truck.

A quote's `delayed_tickets` has each open booking whose stone would be set aside later with the extra truck than without it, or no longer by the plan's end. They're in the order booked, whether or not their trucks are in the plan. A booking that gets no stone by the plan's end either way isn't listed, so let the plan run past the bookings that matter.

Call `move` when the crew shifts stone, with the pile that it's from, the pile that it goes to, and the weight. It's refused whole unless those are two different piles, the first has that much loose stone, and the second has room for it. Like a load, it's also refused while a booking is waiting on the first pile. A plan can't include a move.

Nothing is saved. After a restart, making the same calls again, in order, rebuilds the same plant.

## How it models the plant
- **Sizes.** Each of your sieves has a class: the stone that passes it, and not the next finer one. Every bin is evenly mixed, and so is a pile's loose stone.
- **Each minute** the feed is tipped, and then each machine in turn works up to its rate.
- **A crusher** lets through the classes within its setting. Each larger class breaks in the proportions of the crusher's product curve, leaving out the part that's larger than that class.
- **A screen** passes a share of the stone that fits its mesh: its efficiency, times the part of the mesh that's open. The rest rides over. While it works, wet feed clogs it and dry feed clears it.
- **A loop** takes in fresh stone only until it's half full, which leaves room for what comes back. Its smallest circuit sets that limit, so a side circuit with small bins can slow the whole loop. Larger bins on that circuit cure it.
- **Held back** means that a loop's limit cost a machine, or the feed, some work in a minute. Look first for a full bin or a slow machine beyond the loop that it feeds, since either backs stone up into the loop. A report doesn't flag a slow machine, so look for the last one whose bin stays nearly full. If there's neither, look in the loop itself: a mesh may be clogged, or a crusher set too wide.
- **Stopped** means that a machine feeds a full bin.
- **A booking** has its whole weight set aside on its pile, once its first minute has come and there's enough loose stone within its limits. That stone still takes up room, but nothing mixes with it.
- **A waiting booking** is one whose minute has come, whose limits the loose stone meets, and which the pile could hold beside what's set aside. Waiting bookings are served by first minute, and then in the order booked. Meanwhile the pile is **spoken for**, and ordinary trucks can't load from it, nor can its stone be moved, even if no more stone is coming. Cancel the booking to free it.
- **A pile with no loose stone** is judged by all that's set aside there, but only to explain an answer. If that mixture is within an order's limits, the truck is told "too little stone" and not "no such stone", and a quote doesn't list the pile as unwanted.
- **A move** is mixed as a load would be, and joins the second pile's loose stone, however different that is. It takes no time, doesn't use the loader, and counts as neither fed nor trucked. The second pile then serves its bookings, and the first doesn't. The layout needn't join them, and a spare pile needs nothing leading to it.

The times are only as good as your curves and rates, and haven't been compared with a real plant. For the sample quarry, a day's forecast takes about 2 ms, and a month's about 40 ms. A quote takes twice as long. Both run to the plan's `until_minute`, however soon the trucks load, so a minute of a billion would take many minutes. They also slow with each truck that's left waiting: with a truck every quarter of an hour that can't be served, a week's forecast takes 0.2 s, a month's 4 s, and four months' a minute. Booked trucks that can't be served cost about the same. Each open booking also costs a little each minute, so a month's forecast takes about 0.3 s if every such truck is booked and served.

## What's proved
These hold for every call that returns, with the capacities and outlets in the layout that you gave. They don't say how much stone is made, or how soon. That's only tested, as the next section says.

**Stone**
- Every kilogram fed in is in a machine, a pile or a truck. Only `load` and `collect` put any on a truck. A report's weights add up that way, and it shows each station's real mixture. That a pile starts with the stock that you gave is only tested.
- Crushing doesn't change stone's weight, and whatever passed a sieve before still does. Nothing else makes stone larger either.
- Nothing holds more than its capacity, and the feed and the machines only send stone where the layout leads.

**Feeds**
- Giving a schedule moves no stone, and changes no machine or booking. If it starts later, the feed that's in force stays so, just as it is, until that first minute. Finding which feed is in force is only tested, and so is that the new ones then take over.

**Machines and loops**
- A machine does nothing in its turn if a bin that it feeds is full, and no rock is tipped into a full bin. A report calls a station full exactly when it is, and stopped exactly when it feeds a full bin.
- However little stone there is, crushing breaks some of each class that it can, and sieving passes some if any can fall through. That each machine uses your setting, curve or mesh, and sends the result to the right outlet, is only tested.
- The machines on any circuit are at most half full between them, so they can never all be waiting for each other's bins. That stone then gets out of the loop is only tested.
- In its turn, a machine or the feed counts as held back exactly when a loop's limit makes it move less stone. It's only tested that the limit is no tighter than "How it models the plant" says, that only real loops have one, and that each machine's answer reaches the report.
- Nothing is held back on a new plant, and a pile never is. Only running another minute changes what's held back.

**Loads and moves**
- `offers` lists exactly the piles that have enough loose stone within the order's limits, and no waiting booking. No ordinary load, real or forecast, is taken from any other pile.
- A load has the weight that was ordered, and is within the limits to half a kilogram. `load` takes just that stone, from the pile that you named.
- A move adds to one pile exactly what it takes from the other, class by class, and no other station gains or loses any. `move` returns just that stone. It has the weight that you gave, and the first pile's loose mixture, to half a kilogram at each sieve.
- A move takes no time, and counts as neither fed nor trucked. It never takes stone that's set aside, or any from a pile that a booking is waiting on. Only the second pile's bookings are served.

**Bookings**
- Stone that's set aside has its booking's weight, and is within its limits to half a kilogram. It stays on its pile, exactly as it is, until that ticket is collected or cancelled. `collect` gives just that stone. A report shows each open booking, and what's loose.
- Stone is only set aside for a waiting booking with none waiting ahead of it. A booking stops waiting if rain or a move takes the pile outside its limits, and others can then have that stone.
- Once a pile has been served, the first booking that's still waiting there has too little stone. A pile is served at each new minute, and after each booking, cancellation or move to it.
- A full pile that has just been served has no waiting booking, so its loose stone is for sale. But set-aside stone can fill a pile, and stop the plant, until it's collected or cancelled.

**Forecasts and quotes**
- Neither loads a truck before it arrives, in the past, or before the plan says that the loader is free. No two of a forecast's loadings overlap.
- If either loads a booked truck, that's from its own pile, not before its first minute, and with its own stone if that's set aside already.
- A forecast lists each open booking, in order. It lists what's held back in order too, never twice, and only at minutes that it runs.
- A quote never lists the pile that its truck loads from as unwanted, and each gain that it lists is the sum of its size classes.

**Which calls are accepted**
- `run_until`, `offers`, `forecast` and `quote` accept every call whose numbers are valid. Each ticket that a truck names also has to be open, be for the same order, and be named only once.
- `load` accepts every valid order from a pile that's offered for it.
- `book` accepts just the valid bookings that have a free number, and that the pile could hold. `cancel` accepts just the open tickets, and `collect` just those whose stone is set aside.
- `move` accepts just the moves of 1 kg or more between two different piles, where the first has the loose stone and no waiting booking, and the second has the room.
- A refused `set_feeds`, `run_until`, `load`, `book`, `collect`, `cancel` or `move` changes nothing.

No index or sum in the library's own code can fail either, apart from three totals that are checked at run time: all that's been fed in, all that one machine has handled, and the bins along one route. If one reached 2^63 kg, or memory ran out, it would end your program. To survive that, use `crushers_TRY`, which out/crushers_rt.h describes. The proofs take Stet's standard library and its C glue on trust.

## What's only tested
Most of these are tried on plants that are wired at random, as well as on worked examples.
- The amounts that are fed, crushed, sieved, clogged and scoured. After every call, they have to match a plain model to the kilogram, which knows about rates, full bins and loop limits (src/model.tests). So does what's reported as held back, which the model finds by taking each turn again with no loops. That model rounds as the library does, so another in C, which doesn't round, checks the sample quarry while it keeps up with its feed.
- That a booking's stone is mixed as a load would be, and the minute that a report gives for it. The same model checks those, and that nothing has changed for a plant with no bookings, or no moves.
- That a plant which has backed up takes in rock and delivers stone again, once its piles and meshes are cleared, and that its machines run empty once the feed stops. That's tried on loops with a way out. A loop with none can keep out the feed for good, as NOTES.md says.
- That a forecast is what happens on a day that goes as planned: when each truck loads and from which pile, how long that takes, why one doesn't, when piles fill, what's first held back when, and when stone is set aside. Asking again later that day gives each truck the same answer.
- That a quote agrees with the forecast, which piles it lists alongside, how much they gain, which trucks it holds up, and which bookings it delays.
- Which layouts and feeds are accepted, including that percent passing is refused, and which problem a refusal gives.
- That the sample's way of calling `load` gives each truck the stone that it was promised, wet or dry, and so does its way of calling `collect` on the `booked` day.
- That no call leaks memory.
