// A sample quarry, for the weighbridge and the tests.
//
//   rock -> jaw -> top deck -> middle deck -> bottom deck -> dust bin
//                   |    ^         |              |
//                   v    |         v              v
//                    cone      20 mm pile     10 mm pile
#ifndef QUARRY_H
#define QUARRY_H

#include "crushers.h"

#define COUNT(array) (sizeof(array) / sizeof *(array))

// A list that the library reads in place. Its capacity is 0, since the library doesn't own it.
#define LIST(array) {(array), COUNT(array), 0}

// This office counts minutes from midnight.
#define AT(hour, minute) ((hour) * 60 + (minute))

enum { JAW, TOP_DECK, CONE, MIDDLE_DECK, BOTTOM_DECK, PILE_20, PILE_10, DUST_BIN };

static int64_t sieves[] = {4000, 10000, 20000, 40000, 100000, 600000};

// Each of these has a number for each sieve.
static int64_t blasted_rock[] = {3, 3, 4, 8, 22, 60};
static int64_t jaw_product[] = {6, 8, 12, 24, 45, 5};
static int64_t cone_product[] = {18, 22, 35, 23, 2, 0};
static int64_t stock_20[] = {100, 700, 11200, 0, 0, 0};

#define DECK(mesh, wet_above, clogs, over, under)                                                 \
  {                                                                                               \
    .kind = crushers_StationSpec_screen, .screen = {                                              \
      .bin_kg = 12000, .tonnes_per_hour = 300, .mesh_microns = mesh, .efficiency_percent = 95,    \
      .wet_above_percent = wet_above, .clogs_percent_per_hour = clogs,                            \
      .clears_percent_per_hour = 20, .oversize_outlet = over, .undersize_outlet = under,          \
    }                                                                                             \
  }

static crushers_StationSpec stations[] = {
  [JAW] = {.kind = crushers_StationSpec_crusher,
           .crusher = {.bin_kg = 40000, .tonnes_per_hour = 150, .setting_microns = 100000,
                       .product = LIST(jaw_product), .outlet = TOP_DECK}},
  [TOP_DECK] = DECK(20000, 6, 2, CONE, MIDDLE_DECK),
  [CONE] = {.kind = crushers_StationSpec_crusher,
            .crusher = {.bin_kg = 15000, .tonnes_per_hour = 160, .setting_microns = 20000,
                        .product = LIST(cone_product), .outlet = TOP_DECK}},
  [MIDDLE_DECK] = DECK(10000, 5, 2, PILE_20, BOTTOM_DECK),
  [BOTTOM_DECK] = DECK(4000, 3, 8, PILE_10, DUST_BIN),
  [PILE_20] = {.kind = crushers_StationSpec_pile,
               .pile = {.capacity_kg = 2000000, .stock_kg = LIST(stock_20)}},
  [PILE_10] = {.kind = crushers_StationSpec_pile, .pile = {.capacity_kg = 2000000}},
  [DUST_BIN] = {.kind = crushers_StationSpec_pile, .pile = {.capacity_kg = 90000}},
};

static const crushers_Layout layout = {
  .sieve_microns = LIST(sieves), .stations = LIST(stations), .feed_into = JAW,
};

// Each limit is a sieve, and the least and the most that may pass it.
static crushers_Limit limits_20[] = {{20000, 85, 100}, {10000, 0, 20}, {4000, 0, 5}};
static crushers_Limit limits_10[] = {{10000, 85, 100}, {4000, 0, 15}};
static crushers_Limit limits_dust[] = {{4000, 85, 100}};

#define ORDER(tonnes, product_limits) {.kg = (tonnes) * 1000, .limits = LIST(product_limits)}

// An ordinary truck, which names no ticket.
#define TRUCK(minute, ...) {.arrives_minute = minute, .order = __VA_ARGS__}

#define FEED(from, rate, moisture)                                                                \
  {                                                                                               \
    .from_minute = from, .tonnes_per_hour = rate, .moisture_percent = moisture,                   \
    .grading = LIST(blasted_rock),                                                                \
  }

#endif
