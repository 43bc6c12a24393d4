// Helpers for the C tests. Each that makes a call expects it to succeed, unless its name begins with
// `try`.
#ifndef TESTING_H
#define TESTING_H

#include <stdio.h>
#include <stdlib.h>
#include <string.h>

#include "quarry.h"

#define EXPECT(condition)                                                                         \
  ((condition) ? (void)0 : (fprintf(stderr, "%s:%d: FAILED: %s\n", __FILE__, __LINE__, #condition), exit(1)))

enum { CLASSES = COUNT(sieves), STATIONS = COUNT(stations) };

// ---- Calls that change a plant ----

static inline void set_feeds(crushers_Plant *plant, const crushers_FeedSpec *feeds, size_t count) {
  EXPECT(crushers_Plant_set_feeds(plant, (crushers_FeedSpecSlice){feeds, count}).kind == crushers_NothingOrProblem_ok);
}

static inline void run_until(crushers_Plant *plant, int64_t minute) {
  EXPECT(crushers_Plant_run_until(plant, minute).kind == crushers_NothingOrProblem_ok);
}

static inline void clean_screen(crushers_Plant *plant, int64_t station) {
  EXPECT(crushers_Plant_clean_screen(plant, station).kind == crushers_NothingOrProblem_ok);
}

static inline void book(crushers_Plant *plant, int64_t ticket, int64_t pile, crushers_Order order, int64_t first_minute) {
  EXPECT(crushers_Plant_book(plant, &(crushers_Booking){ticket, pile, order, first_minute}).kind == crushers_NothingOrProblem_ok);
}

// ---- Making a plant ----

// Returns a plant of any layout, with one feed.
static inline crushers_Plant fed_plant(const crushers_Layout *from, int64_t minute, crushers_FeedSpec feed) {
  crushers_PlantOrProblem made = crushers_Plant_new(from, minute);
  EXPECT(made.kind == crushers_PlantOrProblem_ok);
  set_feeds(&made.ok, &feed, 1);
  return made.ok;
}

// A copy of the sample quarry, for a test to change before it calls `plant_of`.
typedef struct {
  // There's room for one more.
  crushers_StationSpec stations[STATIONS + 1];
  size_t station_count;
  int64_t feed_into;
  int64_t moisture_percent;
} Quarry;

static inline Quarry sample_quarry(void) {
  Quarry quarry = {.station_count = STATIONS, .feed_into = JAW, .moisture_percent = 2};
  memcpy(quarry.stations, stations, sizeof stations);
  return quarry;
}

// Returns the quarry's plant at 07:00, with 120 t/h of its usual rock, or else why it's refused.
static inline crushers_PlantOrProblem try_plant_of(Quarry quarry) {
  crushers_Layout changed = {LIST(sieves), {quarry.stations, quarry.station_count, 0}, quarry.feed_into};
  crushers_PlantOrProblem made = crushers_Plant_new(&changed, AT(7, 0));
  if (made.kind == crushers_PlantOrProblem_ok) set_feeds(&made.ok, &(crushers_FeedSpec)FEED(0, 120, quarry.moisture_percent), 1);
  return made;
}

static inline crushers_Plant plant_of(Quarry quarry) {
  crushers_PlantOrProblem made = try_plant_of(quarry);
  EXPECT(made.kind == crushers_PlantOrProblem_ok);
  return made.ok;
}

static inline crushers_Plant sample_plant(void) { return plant_of(sample_quarry()); }

// ---- Plans, forecasts and quotes ----

#define NO_TRUCKS ((crushers_CollectionList){0})
#define ALL_OF(trucks) ((crushers_CollectionList)LIST(trucks))

static inline crushers_Collection booked_truck(int64_t minute, crushers_Order order, int64_t ticket) {
  return (crushers_Collection){minute, order, {.is_some = true, .value = ticket}};
}

static inline crushers_Plan plan_of(crushers_CollectionList trucks, int64_t until_minute) {
  return (crushers_Plan){.collections = trucks, .loader_tonnes_per_hour = 300, .until_minute = until_minute};
}

static inline crushers_Forecast forecast_of(const crushers_Plant *plant, crushers_Plan plan) {
  crushers_ForecastOrProblem forecast = crushers_Plant_forecast(plant, &plan);
  EXPECT(forecast.kind == crushers_ForecastOrProblem_ok);
  return forecast.ok;
}

static inline crushers_Quote quote_of(const crushers_Plant *plant, crushers_Plan plan, crushers_Collection enquiry) {
  crushers_QuoteOrProblem quote = crushers_Plant_quote(plant, &plan, &enquiry);
  EXPECT(quote.kind == crushers_QuoteOrProblem_ok);
  return quote.ok;
}

// ---- Reading the answers ----

enum { NEVER = -1 };

static inline int64_t start_of(const crushers_Outlook *outlook) {
  return outlook->kind == crushers_Outlook_loads ? outlook->loads.starts_minute : NEVER;
}

static inline int64_t set_aside_minute(const crushers_Forecast *forecast, size_t at) {
  EXPECT(at < forecast->bookings.size);
  crushers_IntOrNone minute = forecast->bookings.data[at].set_aside_minute;
  return minute.is_some ? minute.value : NEVER;
}

static inline bool is_stopped(const crushers_Plant *plant, size_t at) {
  crushers_Report report = crushers_Plant_report(plant);
  bool result = report.stations.data[at].is_stopped;
  crushers_drop_Report(&report);
  return result;
}

// Runs the plant up to a minute, and returns how much rock is tipped meanwhile.
static inline int64_t kg_tipped_by(crushers_Plant *plant, int64_t minute) {
  crushers_Report before = crushers_Plant_report(plant);
  run_until(plant, minute);
  crushers_Report after = crushers_Plant_report(plant);
  int64_t kg = after.fed_kg - before.fed_kg;
  crushers_drop_Report(&before);
  crushers_drop_Report(&after);
  return kg;
}

// ---- Checking the answers ----

static inline void expect_list(crushers_IntList list, size_t count, const int64_t *items) {
  EXPECT(list.size == count);
  for (size_t at = 0; at < count; at++) EXPECT(list.data[at] == items[at]);
}

// Expects a load, a collection or a move to have given this stone, and frees it.
static inline void expect_stone(crushers_IntListOrProblem stone, const int64_t kg_by_class[CLASSES]) {
  EXPECT(stone.kind == crushers_IntListOrProblem_ok);
  expect_list(stone.ok, CLASSES, kg_by_class);
  crushers_drop_IntList(&stone.ok);
}

static inline void expect_offers(const crushers_Plant *plant, crushers_Order order, size_t count, const int64_t *piles) {
  crushers_IntListOrProblem offers = crushers_Plant_offers(plant, &order);
  EXPECT(offers.kind == crushers_IntListOrProblem_ok);
  expect_list(offers.ok, count, piles);
  crushers_drop_IntList(&offers.ok);
}

static inline void expect_balance(const crushers_Report *report) {
  int64_t held = 0;
  for (size_t at = 0; at < report->stations.size; at++) held += report->stations.data[at].kg;
  EXPECT(report->fed_kg == held + report->trucked_kg);
}

static inline void expect_starts(const crushers_Forecast *forecast, const int64_t *minutes) {
  for (size_t at = 0; at < forecast->trucks.size; at++) EXPECT(start_of(&forecast->trucks.data[at]) == minutes[at]);
}

static inline void expect_dust_bin_fills(const crushers_Forecast *forecast, int64_t minute) {
  EXPECT(forecast->full_piles.size == 1);
  EXPECT(forecast->full_piles.data[0].pile == DUST_BIN && forecast->full_piles.data[0].minute == minute);
}

static inline void expect_gain(const crushers_Quote *quote, size_t at, int64_t pile, int64_t kg) {
  EXPECT(quote->alongside.data[at].pile == pile && quote->alongside.data[at].gained_kg == kg);
}

#endif
