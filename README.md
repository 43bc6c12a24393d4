# Rock Through the Crushers
A library for a quarry office's C program. Describe your crushers, screens and stockpiles, and it runs the plant a minute at a time. It breaks rock into size classes, sends oversize round again, and clogs screens when the feed is wet. It tells the weighbridge clerk what's on each pile, when each truck will be loaded, and what unwanted sizes pile up meanwhile.

## Try it
    stet release crushers.stet --lib c -o out
    cc -O2 -iquote out hosts/c/weighbridge.c out/crushers_rt.c out/libcrushers.a -pthread -o out/weighbridge
    out/weighbridge
    out/weighbridge rain

That prints the clerk's board for a sample quarry, which includes:

    If one more truck came now
      28 t of 20 mm  loads 07:38-07:44 from the 20 mm pile
          meanwhile the 10 mm pile gains 4.7 t
          meanwhile the dust bin gains 3.5 t
          it would hold up #102

To start your own program, copy hosts/c/quarry.h, which describes the plant, and hosts/c/weighbridge.c. out/crushers.h documents each field.

## The calls
| `crushers_Plant_…` | What it does |
|-|-|
| `new` | Makes a plant from your sieves, machines and piles |
| `set_feeds` | Says how much rock comes, from when, and how wet it is |
| `run_until` | Brings the plant up to a minute |
| `clean_screen` | Records that the crew has cleared a mesh |
| `offers` | Lists the piles that could fill an order now |
| `load` | Takes a weighed load from one of those |
| `report` | Gives the weight and the size mixture in each machine and pile |
| `forecast` | Gives each expected truck's loading time, or why it has none, and when piles fill |
| `quote` | Says when one more truck could load, what piles up meanwhile, and who it would hold up |

Weights are in kilograms, sizes in microns, and times in minutes from any start that you choose. `forecast` and `quote` work on a copy, and change nothing. A bad number is refused with a problem, which `crushers_describe` puts into words. Free each result with its `crushers_drop_…`.

## How it models the plant
- **Sizes.** Each of your sieves has a class: the stone that passes it, and not the next finer one. Every bin and pile is evenly mixed.
- **Each minute** the feed is tipped, and then each machine in turn works up to its rate.
- **A crusher** lets through the classes within its setting. Each larger class breaks in the proportions of the crusher's product curve, leaving out the part that's larger than that class.
- **A screen** passes a share of the stone that fits its mesh: its efficiency, times the part of the mesh that's open. The rest rides over. While it works, wet feed clogs it and dry feed clears it.
- **A loop** takes in fresh stone only until it's half full, which leaves room for what comes back.

The times are only as good as your curves and rates, and haven't been compared with a real plant. For the sample quarry, a day's forecast takes about 2 ms, and a month's about 40 ms. It slows with each truck that's left waiting, to over a second for a month of trucks that can't be served.

## What's proved
These hold for every call that returns.
- Every kilogram fed in is in a machine, a pile or a truck, and a report's weights add up that way.
- Crushing doesn't change stone's weight, and whatever passed a sieve before still does. No other move makes stone larger either.
- For an order that it accepts, `offers` lists exactly the piles that have enough stone within the limits. No real or forecast load is taken from any other. What's taken has the weight that was ordered, and is within the limits to half a kilogram.
- Nothing holds more than its capacity. That's checked on every move, and keeping the machines within it is tested. While a bin is full, the machine or the feed that leads to it does nothing.
- A forecast never loads a truck before it arrives, or two trucks at once.
- A refused `set_feeds`, `run_until` or `load` changes nothing.

## What's only tested
- The amounts that are fed, crushed, sieved and clogged, against worked examples and a plain model in C.
- That a loop never locks up, that a forecast loads each truck as soon as it can, and that a quote agrees with the forecast. These are tried on plants that are wired at random.
- That the pile and the mixture in a result are the ones that were used.
- What a quote lists alongside an order, why a truck isn't loaded, and which inputs are refused.
- That no call crashes or leaks. Indexes and sums are checked at run time, and if one failed, or memory ran out, it would end your program. To survive that, use `crushers_TRY`, which out/crushers_rt.h describes.
