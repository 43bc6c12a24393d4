// Tries the sample's own functions on days that its main doesn't have.
#define main weighbridge_main
#include "weighbridge.c"
#undef main

#include "testing.h"

// Returns the sample quarry, whose moisture changes at 08:00.
static crushers_Plant plant_with_later_moisture(int64_t percent) {
  crushers_Plant plant = sample_plant();
  set_feeds(&plant, (crushers_FeedSpec[]){FEED(AT(7, 0), 120, 2), FEED(AT(8, 0), 120, percent)}, 2);
  return plant;
}

enum { RAIN_PERCENT = 7 };

// test/hosts.sh compares this with expected/held_back.txt.
static void print_soaked_board(int64_t feed_into) {
  crushers_Collection collections[COUNT(tickets)];
  for (size_t at = 0; at < COUNT(tickets); at++) collections[at] = tickets[at].collection;

  Quarry quarry = sample_quarry();
  quarry.feed_into = feed_into;
  quarry.moisture_percent = 12;
  crushers_Plant plant = plant_of(quarry);
  crushers_Plan plan = plan_of(ALL_OF(collections), AT(13, 0));
  print_forecast(&plant, &plan);
  crushers_drop_Plant(&plant);
}

// The pile goes outside this truck's limits while it's being filled.
static void test_truck_in_rain(void) {
  crushers_Plant plant = plant_with_later_moisture(RAIN_PERCENT);
  crushers_Plan plan = plan_of(NO_TRUCKS, AT(16, 0));
  crushers_Collection truck = TRUCK(AT(9, 42), ORDER(28, limits_10));
  crushers_Quote quote = quote_of(&plant, plan, truck);
  EXPECT(quote.outlook.kind == crushers_Outlook_loads);
  const crushers_Loading *promised = &quote.outlook.loads;
  EXPECT(promised->starts_minute == AT(9, 42) && promised->ends_minute == AT(9, 48));

  expect_stone(load_truck(&plant, &plan, promised, &truck), (int64_t[CLASSES]){4106, 23894});
  crushers_drop_Quote(&quote);
  crushers_drop_Plant(&plant);

  crushers_Plant late = plant_with_later_moisture(RAIN_PERCENT);
  run_until(&late, AT(9, 48));
  crushers_IntListOrProblem load = crushers_Plant_load(&late, PILE_10, &truck.order);
  EXPECT(load.kind == crushers_IntListOrProblem_failed && load.failed.fault == crushers_Fault_not_offered);
  crushers_drop_Plant(&late);
}

// Loads a truck as the sample does, at the time that it's promised. It has to get the very stone
// that was promised, and keep the loader until it's full. Returns false if it's promised nothing.
static bool try_promise(int64_t moisture, crushers_Collection truck) {
  crushers_Plant plant = plant_with_later_moisture(moisture);
  crushers_Plan plan = plan_of(NO_TRUCKS, AT(13, 0));
  crushers_Quote quote = quote_of(&plant, plan, truck);
  bool is_promised = quote.outlook.kind == crushers_Outlook_loads;
  if (is_promised) {
    const crushers_Loading *promised = &quote.outlook.loads;
    expect_stone(load_truck(&plant, &plan, promised, &truck), promised->kg_by_class.data);

    crushers_Quote next = quote_of(&plant, plan, (crushers_Collection)TRUCK(0, {.kg = 1}));
    EXPECT(start_of(&next.outlook) == promised->ends_minute);
    crushers_drop_Quote(&next);
  }

  crushers_drop_Quote(&quote);
  crushers_drop_Plant(&plant);
  return is_promised;
}

static void test_promises_are_kept(void) {
  crushers_Order orders[] = {ORDER(28, limits_20), ORDER(20, limits_10), ORDER(9, limits_dust)};
  for (int moisture = 2; moisture <= 12; moisture++) {
    for (size_t at = 0; at < COUNT(orders); at++) {
      int kept = 0;
      for (int minute = AT(7, 0); minute < AT(12, 0); minute += 7) {
        kept += try_promise(moisture, (crushers_Collection)TRUCK(minute, orders[at]));
      }

      EXPECT(kept > 0);
    }
  }
}

// The pile is outside this truck's limits when it comes, but its stone was set aside in time.
static void test_booked_truck_in_rain(void) {
  crushers_Plant plant = plant_with_later_moisture(RAIN_PERCENT);
  crushers_Collection collections[COUNT(tickets)];
  for (size_t at = 0; at < COUNT(tickets); at++) collections[at] = tickets[at].collection;
  crushers_Plan plan = plan_of(ALL_OF(collections), AT(16, 0));
  crushers_Loading first = {.pile = PILE_20, .starts_minute = AT(7, 30), .ends_minute = AT(7, 34)};
  crushers_IntListOrProblem load = load_truck(&plant, &plan, &first, &(crushers_Collection)TRUCK(0, {19640, LIST(limits_20)}));
  CHECK(load);
  crushers_drop_IntList(&load.ok);

  book_truck(&plant, &collections[4], 106, PILE_10, AT(9, 0));
  crushers_Forecast forecast = forecast_of(&plant, plan);
  for (size_t at = 0; at < COUNT(tickets); at++) {
    EXPECT(forecast.trucks.data[at].kind == crushers_Outlook_loads);
    const crushers_Loading *promised = &forecast.trucks.data[at].loads;
    expect_stone(load_truck(&plant, &plan, promised, &collections[at]), promised->kg_by_class.data);
    if (tickets[at].number == 106) expect_list(promised->kg_by_class, CLASSES, (int64_t[CLASSES]){2523, 17477});
  }

  crushers_drop_Forecast(&forecast);
  crushers_drop_Plant(&plant);
}

int main(void) {
  test_booked_truck_in_rain();
  test_promises_are_kept();
  test_truck_in_rain();
  print_soaked_board(JAW);

  // Rock that's tipped straight into the loop is held back in the quarry.
  print_soaked_board(TOP_DECK);
}
