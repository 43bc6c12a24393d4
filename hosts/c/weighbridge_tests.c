// Tries the sample's own functions on days that its main doesn't have.
#define main weighbridge_main
#include "weighbridge.c"
#undef main

#include "expect.h"

// Returns the sample quarry at 07:00, whose moisture changes at 08:00.
static crushers_Plant sample_plant(int64_t feed_into, int64_t moisture, int64_t later_moisture) {
  crushers_PlantOrProblem made = crushers_Plant_new(&(crushers_Layout){LIST(sieves), LIST(stations), feed_into}, AT(7, 0));
  CHECK(made);
  crushers_FeedSpec feeds[] = {FEED(AT(7, 0), 120, moisture), FEED(AT(8, 0), 120, later_moisture)};
  crushers_NothingOrProblem done = crushers_Plant_set_feeds(&made.ok, (crushers_FeedSpecSlice){feeds, COUNT(feeds)});
  CHECK(done);
  return made.ok;
}

// test/hosts.sh compares this with expected/held_back.txt.
static void print_soaked_board(int64_t feed_into) {
  crushers_Collection collections[COUNT(tickets)];
  for (size_t at = 0; at < COUNT(tickets); at++) collections[at] = tickets[at].collection;

  crushers_Plant plant = sample_plant(feed_into, 12, 12);
  print_forecast(&plant, &(crushers_Plan){LIST(collections), 300, AT(13, 0), 0});
  crushers_drop_Plant(&plant);
}

// The pile goes outside this truck's limits while it's being filled.
static void test_truck_in_rain(void) {
  crushers_Plant plant = sample_plant(JAW, 2, 7);
  crushers_Plan plan = {.loader_tonnes_per_hour = 300, .until_minute = AT(16, 0)};
  crushers_Collection truck = TRUCK(AT(9, 42), ORDER(28, limits_10));
  crushers_QuoteOrProblem quote = crushers_Plant_quote(&plant, &plan, &truck);
  CHECK(quote);
  EXPECT(quote.ok.outlook.kind == crushers_Outlook_loads);
  const crushers_Loading *promised = &quote.ok.outlook.loads;
  EXPECT(promised->starts_minute == AT(9, 42) && promised->ends_minute == AT(9, 48));

  crushers_IntListOrProblem load = load_truck(&plant, &plan, promised, &truck);
  EXPECT(load.kind == crushers_IntListOrProblem_ok);
  EXPECT(load.ok.data[0] == 4106 && load.ok.data[1] == 23894);
  crushers_drop_IntList(&load.ok);
  crushers_drop_Quote(&quote.ok);
  crushers_drop_Plant(&plant);

  crushers_Plant late = sample_plant(JAW, 2, 7);
  EXPECT(crushers_Plant_run_until(&late, AT(9, 48)).kind == crushers_NothingOrProblem_ok);
  load = crushers_Plant_load(&late, PILE_10, &truck.order);
  EXPECT(load.kind == crushers_IntListOrProblem_failed && load.failed.fault == crushers_Fault_not_offered);
  crushers_drop_Plant(&late);
}

// Loads a truck as the sample does, at the time that it's promised. It has to get the very stone
// that was promised, and keep the loader until it's full. Returns false if it's promised nothing.
static bool try_promise(int64_t moisture, crushers_Collection truck) {
  crushers_Plant plant = sample_plant(JAW, 2, moisture);
  crushers_Plan plan = {.loader_tonnes_per_hour = 300, .until_minute = AT(13, 0)};
  crushers_QuoteOrProblem quote = crushers_Plant_quote(&plant, &plan, &truck);
  CHECK(quote);
  bool is_promised = quote.ok.outlook.kind == crushers_Outlook_loads;
  if (is_promised) {
    const crushers_Loading *promised = &quote.ok.outlook.loads;
    crushers_IntListOrProblem load = load_truck(&plant, &plan, promised, &truck);
    EXPECT(load.kind == crushers_IntListOrProblem_ok);
    for (size_t class = 0; class < COUNT(sieves); class++) EXPECT(load.ok.data[class] == promised->kg_by_class.data[class]);
    crushers_drop_IntList(&load.ok);

    crushers_QuoteOrProblem next = crushers_Plant_quote(&plant, &plan, &(crushers_Collection)TRUCK(0, {.kg = 1}));
    CHECK(next);
    EXPECT(next.ok.outlook.kind == crushers_Outlook_loads && next.ok.outlook.loads.starts_minute == promised->ends_minute);
    crushers_drop_Quote(&next.ok);
  }

  crushers_drop_Quote(&quote.ok);
  crushers_drop_Plant(&plant);
  return is_promised;
}

static void test_promises_are_kept(void) {
  crushers_Order orders[] = {ORDER(28, limits_20), ORDER(20, limits_10), ORDER(9, limits_dust)};
  for (int moisture = 2; moisture <= 12; moisture++) {
    for (size_t at = 0; at < COUNT(orders); at++) {
      int kept = 0;
      for (int minute = AT(7, 0); minute < AT(12, 0); minute += 7) {
        kept += try_promise(moisture, (crushers_Collection)TRUCK(minute, orders[at]));
      }

      EXPECT(kept > 0);
    }
  }
}

// The pile is outside this truck's limits when it comes, but its stone was set aside in time.
static void test_booked_truck_in_rain(void) {
  crushers_Plant plant = sample_plant(JAW, 2, 7);
  crushers_Collection collections[COUNT(tickets)];
  for (size_t at = 0; at < COUNT(tickets); at++) collections[at] = tickets[at].collection;
  crushers_Plan plan = {.collections = LIST(collections), .loader_tonnes_per_hour = 300, .until_minute = AT(16, 0)};
  crushers_Loading first = {.pile = PILE_20, .starts_minute = AT(7, 30), .ends_minute = AT(7, 34)};
  crushers_IntListOrProblem load = load_truck(&plant, &plan, &first, &(crushers_Collection)TRUCK(0, {19640, LIST(limits_20)}));
  CHECK(load);
  crushers_drop_IntList(&load.ok);

  book_truck(&plant, &collections[4], 106, PILE_10, AT(9, 0));
  crushers_ForecastOrProblem forecast = crushers_Plant_forecast(&plant, &plan);
  CHECK(forecast);
  for (size_t at = 0; at < COUNT(tickets); at++) {
    EXPECT(forecast.ok.trucks.data[at].kind == crushers_Outlook_loads);
    const crushers_Loading *promised = &forecast.ok.trucks.data[at].loads;
    load = load_truck(&plant, &plan, promised, &collections[at]);
    CHECK(load);
    for (size_t class = 0; class < COUNT(sieves); class++) EXPECT(load.ok.data[class] == promised->kg_by_class.data[class]);
    if (tickets[at].number == 106) EXPECT(load.ok.data[0] == 2523 && load.ok.data[1] == 17477);
    crushers_drop_IntList(&load.ok);
  }

  crushers_drop_Forecast(&forecast.ok);
  crushers_drop_Plant(&plant);
}

int main(void) {
  test_booked_truck_in_rain();
  test_promises_are_kept();
  test_truck_in_rain();
  print_soaked_board(JAW);

  // Rock that's tipped straight into the loop is held back in the quarry.
  print_soaked_board(TOP_DECK);
}
