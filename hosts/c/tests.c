// Tests the library from C, mostly on the sample quarry.
#include "model.h"
#include "testing.h"

// ---- Crushing and sieving ----

static void test_against_model(int64_t moisture) {
  enum { MINUTES = 150, KG_A_MINUTE = 2000 };
  Model model = {0};
  for (size_t class = 0; class < CLASSES; class++) model.kg[PILE_20][class] = stock_20[class];
  for (int minute = 0; minute < MINUTES; minute++) {
    for (size_t class = 0; class < CLASSES; class++) model.kg[JAW][class] += KG_A_MINUTE * blasted_rock[class] / 100.0;
    for (size_t at = 0; at < STATIONS; at++) {
      if (stations[at].kind == crushers_StationSpec_crusher) model_crusher(&model, at, &stations[at].crusher);
      if (stations[at].kind == crushers_StationSpec_screen) model_screen(&model, at, &stations[at].screen, moisture);
    }
  }

  crushers_Plant plant = fed_plant(&layout, 0, (crushers_FeedSpec)FEED(0, 120, moisture));
  run_until(&plant, MINUTES);
  crushers_Report report = crushers_Plant_report(&plant);
  EXPECT(report.fed_kg == 12000 + MINUTES * KG_A_MINUTE);
  expect_balance(&report);

  // The library rounds to whole kilograms, so it's allowed one for each minute.
  for (size_t at = 0; at < STATIONS; at++) {
    for (size_t class = 0; class < CLASSES; class++) {
      double error = report.stations.data[at].kg_by_class.data[class] - model.kg[at][class];
      EXPECT(-MINUTES <= error && error <= MINUTES);
    }
  }

  crushers_drop_Report(&report);
  crushers_drop_Plant(&plant);
}

static crushers_Report report_at_nine_with_cone_at(int64_t microns) {
  Quarry quarry = sample_quarry();
  quarry.stations[CONE].crusher.setting_microns = microns;
  crushers_Plant plant = plant_of(quarry);
  run_until(&plant, AT(9, 0));
  crushers_Report report = crushers_Plant_report(&plant);
  crushers_drop_Plant(&plant);
  return report;
}

static void test_setting_between_sieves_changes_nothing(void) {
  crushers_Report narrow = report_at_nine_with_cone_at(20000), wide = report_at_nine_with_cone_at(39000);
  const crushers_StationReport *made = narrow.stations.data;
  EXPECT(made[PILE_20].kg == 127736 && made[PILE_10].kg == 69605 && made[DUST_BIN].kg == 52589);
  EXPECT(wide.fed_kg == narrow.fed_kg);
  for (size_t at = 0; at < STATIONS; at++) {
    expect_list(wide.stations.data[at].kg_by_class, CLASSES, made[at].kg_by_class.data);
    EXPECT(wide.stations.data[at].handled_kg == made[at].handled_kg);
  }

  crushers_drop_Report(&narrow);
  crushers_drop_Report(&wide);
}

// ---- Feeds ----

static void test_entering_the_coming_rain_keeps_the_feed(bool had_break) {
  crushers_Plant plant = sample_plant();
  set_feeds(&plant, (crushers_FeedSpec[]){FEED(AT(7, 0), 120, 2), FEED(AT(9, 0), 0, 2)}, had_break ? 2 : 1);
  EXPECT(kg_tipped_by(&plant, AT(8, 0)) == 120000);

  set_feeds(&plant, &(crushers_FeedSpec)FEED(AT(10, 0), 120, 7), 1);
  crushers_Quote quote = quote_of(&plant, plan_of(NO_TRUCKS, AT(16, 0)), (crushers_Collection)TRUCK(AT(8, 0), ORDER(28, limits_dust)));
  EXPECT(start_of(&quote.outlook) == AT(8, 5) && quote.outlook.loads.ends_minute == AT(8, 11));
  crushers_drop_Quote(&quote);
  EXPECT(kg_tipped_by(&plant, AT(10, 0)) == 240000);
  crushers_drop_Plant(&plant);
}

static void test_empty_schedule_stops_the_feed(void) {
  crushers_Plant plant = sample_plant();
  EXPECT(kg_tipped_by(&plant, AT(8, 0)) == 120000);
  set_feeds(&plant, NULL, 0);
  EXPECT(kg_tipped_by(&plant, AT(10, 0)) == 0);
  crushers_drop_Plant(&plant);
}

static void test_feed_that_had_not_started_is_dropped(void) {
  crushers_Plant plant = fed_plant(&layout, AT(7, 0), (crushers_FeedSpec)FEED(AT(8, 0), 120, 2));
  EXPECT(kg_tipped_by(&plant, AT(7, 30)) == 0);
  set_feeds(&plant, &(crushers_FeedSpec)FEED(AT(9, 0), 120, 2), 1);
  EXPECT(kg_tipped_by(&plant, AT(9, 0)) == 0);
  crushers_drop_Plant(&plant);
}

// ---- What's held back ----

// Runs the plant up to a minute, and expects that the jaw alone is held back, or else nothing.
static void expect_jaw_held_back(crushers_Plant *plant, int64_t minute, bool is_held_back) {
  run_until(plant, minute);
  crushers_Report report = crushers_Plant_report(plant);
  EXPECT(!report.is_feed_held_back);
  for (size_t at = 0; at < STATIONS; at++) EXPECT(report.stations.data[at].is_held_back == (is_held_back && at == JAW));
  crushers_drop_Report(&report);
}

// Expects a forecast with no trucks to list the jaw alone, at a minute, or else nothing.
static void expect_jaw_forecast(const crushers_Plant *plant, int64_t until, int64_t minute) {
  crushers_Forecast forecast = forecast_of(plant, plan_of(NO_TRUCKS, until));
  EXPECT(forecast.held_back.size == (minute == NEVER ? 0 : 1));
  if (minute != NEVER) {
    const crushers_HeldBack *held = &forecast.held_back.data[0];
    EXPECT(held->mover.kind == crushers_Mover_machine && held->mover.machine == JAW && held->minute == minute);
  }

  crushers_drop_Forecast(&forecast);
}

static void test_full_dust_bin_holds_nothing_back(void) {
  crushers_Plant plant = sample_plant();
  expect_jaw_forecast(&plant, AT(12, 0), NEVER);
  for (int minute = AT(7, 0); minute <= AT(12, 0); minute++) expect_jaw_held_back(&plant, minute, false);
  for (size_t at = JAW; at <= BOTTOM_DECK; at++) EXPECT(is_stopped(&plant, at));
  crushers_drop_Plant(&plant);
}

static void test_open_cone_holds_jaw_back(void) {
  Quarry quarry = sample_quarry();
  quarry.stations[CONE].crusher.setting_microns = 40000;
  crushers_Plant plant = plant_of(quarry);
  expect_jaw_forecast(&plant, AT(16, 0), AT(7, 13));
  expect_jaw_forecast(&plant, AT(7, 13), NEVER);
  expect_jaw_held_back(&plant, AT(7, 13), false);
  expect_jaw_held_back(&plant, AT(7, 14), true);
  expect_jaw_held_back(&plant, AT(9, 0), true);
  EXPECT(!is_stopped(&plant, JAW));
  crushers_drop_Plant(&plant);
}

static void test_clogged_deck_holds_jaw_back(void) {
  Quarry quarry = sample_quarry();
  quarry.moisture_percent = 12;
  crushers_Plant plant = plant_of(quarry);
  expect_jaw_forecast(&plant, AT(13, 0), AT(9, 54));
  expect_jaw_held_back(&plant, AT(12, 0), true);
  expect_jaw_forecast(&plant, AT(13, 0), AT(12, 0));

  clean_screen(&plant, TOP_DECK);
  for (int minute = AT(12, 0); minute <= AT(12, 22); minute++) {
    expect_jaw_held_back(&plant, minute, minute <= AT(12, 1) || minute == AT(12, 22));
  }

  crushers_drop_Plant(&plant);
}

static void test_full_bin_beyond_the_loop_holds_jaw_back(void) {
  Quarry quarry = sample_quarry();
  quarry.stations[CONE].crusher.bin_kg = 10000;
  crushers_Plant plant = plant_of(quarry);
  crushers_Forecast forecast = forecast_of(&plant, plan_of(NO_TRUCKS, AT(16, 0)));
  expect_dust_bin_fills(&forecast, AT(10, 25));
  crushers_drop_Forecast(&forecast);
  expect_jaw_forecast(&plant, AT(16, 0), AT(10, 46));
  crushers_drop_Plant(&plant);

  quarry.stations[DUST_BIN].pile.capacity_kg = 2000000;
  plant = plant_of(quarry);
  expect_jaw_forecast(&plant, AT(16, 0), NEVER);
  crushers_drop_Plant(&plant);
}

static void test_slow_machine_beyond_the_loop_holds_jaw_back(void) {
  Quarry quarry = sample_quarry();
  quarry.stations[CONE].crusher.bin_kg = 10000;
  quarry.stations[BOTTOM_DECK].screen.tonnes_per_hour = 30;
  quarry.stations[DUST_BIN].pile.capacity_kg = 2000000;
  crushers_Plant plant = plant_of(quarry);
  crushers_Forecast forecast = forecast_of(&plant, plan_of(NO_TRUCKS, AT(16, 0)));
  EXPECT(forecast.full_piles.size == 0);
  expect_jaw_forecast(&plant, AT(16, 0), AT(7, 41));

  // README.md tells the crew to look for the last machine whose bin stays nearly full.
  const crushers_StationReport *slow = &forecast.at_end.stations.data[BOTTOM_DECK];
  EXPECT(slow->kg == 11500 && !slow->is_full && !slow->is_stopped && !slow->is_held_back);
  crushers_drop_Forecast(&forecast);
  crushers_drop_Plant(&plant);
}

static void test_slow_machine_is_not_flagged(void) {
  Quarry quarry = sample_quarry();
  quarry.stations[BOTTOM_DECK].screen.tonnes_per_hour = 30;
  quarry.stations[DUST_BIN].pile.capacity_kg = 2000000;
  crushers_Plant plant = plant_of(quarry);

  int64_t tipped_kg = 0;
  for (int minute = AT(7, 0); minute <= AT(16, 0); minute++) {
    tipped_kg += kg_tipped_by(&plant, minute);
    crushers_Report report = crushers_Plant_report(&plant);
    EXPECT(!report.is_feed_held_back);
    for (size_t at = 0; at < STATIONS; at++) {
      const crushers_StationReport *station = &report.stations.data[at];
      EXPECT(!station->is_full && !station->is_stopped && !station->is_held_back);
    }

    crushers_drop_Report(&report);
  }

  EXPECT(tipped_kg == 607908);
  crushers_drop_Plant(&plant);
}

// ---- Bookings ----

static void test_small_loads_do_not_overtake_a_booking(void) {
  crushers_Plant plant = sample_plant();
  crushers_Order large = ORDER(28, limits_10), small = ORDER(10, limits_10);
  crushers_Collection trucks[] = {TRUCK(AT(7, 0), large), TRUCK(AT(7, 5), small), TRUCK(AT(7, 23), small), TRUCK(AT(7, 41), small)};
  crushers_Forecast forecast = forecast_of(&plant, plan_of(ALL_OF(trucks), AT(12, 0)));
  expect_starts(&forecast, (int64_t[]){AT(8, 41), AT(7, 19), AT(7, 36), AT(7, 53)});
  crushers_drop_Forecast(&forecast);

  book(&plant, 1, PILE_10, large, AT(7, 0));
  trucks[0] = booked_truck(AT(7, 0), large, 1);
  forecast = forecast_of(&plant, plan_of(ALL_OF(trucks), AT(12, 0)));
  EXPECT(set_aside_minute(&forecast, 0) == AT(7, 49));
  expect_starts(&forecast, (int64_t[]){AT(7, 49), AT(8, 6), AT(8, 24), AT(8, 41)});
  crushers_drop_Forecast(&forecast);

  forecast = forecast_of(&plant, plan_of(ALL_OF(trucks), AT(7, 30)));
  EXPECT(set_aside_minute(&forecast, 0) == NEVER);
  int reasons[] = {
    crushers_Outlook_too_little_stone, crushers_Outlook_spoken_for, crushers_Outlook_spoken_for, crushers_Outlook_not_due,
  };
  for (size_t at = 0; at < COUNT(trucks); at++) EXPECT(forecast.trucks.data[at].kind == reasons[at]);
  crushers_drop_Forecast(&forecast);

  run_until(&plant, AT(7, 30));
  expect_offers(&plant, small, 0, NULL);
  crushers_IntListOrProblem load = crushers_Plant_collect(&plant, 1);
  EXPECT(load.kind == crushers_IntListOrProblem_failed && load.failed.fault == crushers_Fault_not_set_aside);
  crushers_drop_Plant(&plant);
}

// The bin holds three of these bookings, so the fourth doesn't stop it from being drawn down.
static void test_overbooked_dust_bin(void) {
  crushers_Plant plant = sample_plant();
  crushers_Order order = ORDER(28, limits_dust);
  for (int ticket = 1; ticket <= 4; ticket++) book(&plant, ticket, DUST_BIN, order, AT(7, 0));

  crushers_Forecast forecast = forecast_of(&plant, plan_of(NO_TRUCKS, AT(12, 0)));
  int64_t minutes[] = {AT(8, 5), AT(9, 8), AT(10, 12), NEVER};
  for (size_t at = 0; at < COUNT(minutes); at++) EXPECT(set_aside_minute(&forecast, at) == minutes[at]);
  expect_dust_bin_fills(&forecast, AT(10, 25));
  crushers_drop_Forecast(&forecast);

  crushers_Collection trucks[] = {
    TRUCK(AT(7, 0), ORDER(5, limits_dust)), booked_truck(AT(7, 0), order, 4), booked_truck(AT(11, 30), order, 1),
  };
  forecast = forecast_of(&plant, plan_of(ALL_OF(trucks), AT(12, 0)));
  expect_starts(&forecast, (int64_t[]){AT(10, 23), AT(11, 59), AT(11, 30)});
  expect_dust_bin_fills(&forecast, AT(10, 36));
  crushers_drop_Forecast(&forecast);
  crushers_drop_Plant(&plant);
}

// ---- Moves ----

enum { SPARE_PILE = STATIONS };

// The spare pile is empty, and nothing leads to it.
static Quarry with_spare_pile(Quarry quarry) {
  quarry.stations[quarry.station_count++] = (crushers_StationSpec){.kind = crushers_StationSpec_pile, .pile = {.capacity_kg = 2000000}};
  return quarry;
}

static void test_moving_dust_starts_the_plant_again(void) {
  crushers_Plant plant = plant_of(with_spare_pile(sample_quarry()));
  run_until(&plant, AT(10, 30));
  crushers_Report report = crushers_Plant_report(&plant);
  EXPECT(report.stations.data[DUST_BIN].is_full && report.stations.data[BOTTOM_DECK].is_stopped);
  crushers_drop_Report(&report);

  expect_stone(crushers_Plant_move(&plant, DUST_BIN, SPARE_PILE, 60000), (int64_t[CLASSES]){60000});
  report = crushers_Plant_report(&plant);
  EXPECT(report.stations.data[DUST_BIN].kg == 30000 && report.fed_kg == 432000 && report.trucked_kg == 0);
  for (size_t at = 0; at <= SPARE_PILE; at++) EXPECT(!report.stations.data[at].is_full && !report.stations.data[at].is_stopped);
  expect_balance(&report);
  crushers_drop_Report(&report);

  expect_offers(&plant, (crushers_Order)ORDER(28, limits_dust), 2, (int64_t[]){DUST_BIN, SPARE_PILE});
  expect_offers(&plant, (crushers_Order)ORDER(40, limits_dust), 1, (int64_t[]){SPARE_PILE});
  crushers_Forecast forecast = forecast_of(&plant, plan_of(NO_TRUCKS, AT(16, 0)));
  expect_dust_bin_fills(&forecast, AT(12, 41));
  crushers_drop_Forecast(&forecast);
  crushers_drop_Plant(&plant);
}

static void test_moving_a_spoiled_pile_lets_it_start_afresh(void) {
  crushers_Plant plant = plant_of(with_spare_pile(sample_quarry()));
  crushers_FeedSpec feeds[] = {FEED(AT(7, 0), 120, 2), FEED(AT(8, 0), 120, 7), FEED(AT(11, 0), 120, 2)};
  set_feeds(&plant, feeds, COUNT(feeds));
  run_until(&plant, AT(11, 0));
  int64_t decks[] = {TOP_DECK, MIDDLE_DECK, BOTTOM_DECK};
  for (size_t at = 0; at < COUNT(decks); at++) clean_screen(&plant, decks[at]);

  crushers_Collection trucks[] = {TRUCK(AT(11, 0), ORDER(20, limits_10))};
  crushers_Forecast forecast = forecast_of(&plant, plan_of(ALL_OF(trucks), AT(16, 0)));
  EXPECT(forecast.trucks.data[0].kind == crushers_Outlook_no_such_stone);
  crushers_drop_Forecast(&forecast);

  expect_stone(crushers_Plant_move(&plant, PILE_10, SPARE_PILE, 168477), (int64_t[CLASSES]){40169, 128308});
  EXPECT(crushers_Plant_move(&plant, PILE_10, SPARE_PILE, 1).kind == crushers_IntListOrProblem_failed);
  forecast = forecast_of(&plant, plan_of(ALL_OF(trucks), AT(16, 0)));
  expect_starts(&forecast, (int64_t[]){AT(11, 35)});
  EXPECT(forecast.trucks.data[0].loads.pile == PILE_10);
  crushers_drop_Forecast(&forecast);
  crushers_drop_Plant(&plant);
}

// ---- Quotes ----

static void test_past_minute_is_a_place_in_the_queue(void) {
  crushers_Plant plant = sample_plant();
  run_until(&plant, AT(7, 30));
  crushers_Collection trucks[] = {TRUCK(AT(7, 20), ORDER(28, limits_10))};
  crushers_Plan plan = plan_of(ALL_OF(trucks), AT(16, 0));

  crushers_Quote quote = quote_of(&plant, plan, (crushers_Collection)TRUCK(AT(7, 30), trucks[0].order));
  EXPECT(start_of(&quote.outlook) == AT(8, 37));
  EXPECT(quote.delayed.size == 0);
  crushers_drop_Quote(&quote);

  quote = quote_of(&plant, plan, (crushers_Collection)TRUCK(0, trucks[0].order));
  EXPECT(start_of(&quote.outlook) == AT(7, 49));
  expect_list(quote.delayed, 1, (int64_t[]){0});
  crushers_drop_Quote(&quote);
  crushers_drop_Plant(&plant);
}

static void test_quote_lists_the_booking_that_it_delays(void) {
  crushers_Plant plant = sample_plant();
  crushers_Collection enquiry = TRUCK(AT(7, 0), ORDER(28, limits_10));
  book(&plant, 7, PILE_10, enquiry.order, AT(8, 0));

  int64_t ends[] = {AT(16, 0), AT(8, 15), AT(7, 50)};
  for (size_t at = 0; at < COUNT(ends); at++) {
    crushers_Quote quote = quote_of(&plant, plan_of(NO_TRUCKS, ends[at]), enquiry);
    EXPECT(start_of(&quote.outlook) == AT(7, 49));
    EXPECT(quote.delayed.size == 0);
    expect_list(quote.delayed_tickets, ends[at] == AT(7, 50) ? 0 : 1, (int64_t[]){7});
    crushers_drop_Quote(&quote);
  }

  crushers_Quote quote = quote_of(&plant, plan_of(NO_TRUCKS, AT(16, 0)), (crushers_Collection)TRUCK(AT(7, 0), ORDER(28, limits_20)));
  EXPECT(quote.delayed_tickets.size == 0);
  crushers_drop_Quote(&quote);

  crushers_Collection trucks[] = {booked_truck(AT(8, 0), enquiry.order, 7)};
  quote = quote_of(&plant, plan_of(ALL_OF(trucks), AT(16, 0)), enquiry);
  expect_list(quote.delayed, 1, (int64_t[]){0});
  expect_list(quote.delayed_tickets, 1, (int64_t[]){7});
  crushers_drop_Quote(&quote);
  crushers_drop_Plant(&plant);
}

static void test_dust_that_is_all_set_aside_is_still_dust(void) {
  crushers_Plant plant = sample_plant();
  for (int ticket = 1; ticket <= 3; ticket++) book(&plant, ticket, DUST_BIN, (crushers_Order)ORDER(30, limits_dust), AT(7, 0));

  crushers_Quote quote = quote_of(&plant, plan_of(NO_TRUCKS, AT(16, 0)), (crushers_Collection)TRUCK(AT(7, 0), ORDER(10, limits_dust)));
  EXPECT(quote.outlook.kind == crushers_Outlook_too_little_stone && quote.alongside.size == 2);
  expect_gain(&quote, 0, PILE_20, 209460);
  expect_gain(&quote, 1, PILE_10, 119120);
  crushers_drop_Quote(&quote);

  crushers_Limit no_dust[] = {{4000, 0, 0}};
  quote = quote_of(&plant, plan_of(NO_TRUCKS, AT(16, 0)), (crushers_Collection)TRUCK(AT(7, 0), ORDER(10, no_dust)));
  EXPECT(quote.outlook.kind == crushers_Outlook_no_such_stone && quote.alongside.size == 3);
  expect_gain(&quote, 2, DUST_BIN, 90000);
  crushers_drop_Quote(&quote);

  run_until(&plant, AT(16, 0));
  expect_offers(&plant, (crushers_Order){1, LIST(limits_dust)}, 0, NULL);
  crushers_drop_Plant(&plant);
}

// ---- Bad input ----

static void test_bad_numbers_are_refused(void) {
  crushers_Plant plant = fed_plant(&layout, 0, (crushers_FeedSpec)FEED(0, 120, 2));
  int64_t bad[] = {INT64_MIN, -1, INT64_MAX};
  for (size_t at = 0; at < COUNT(bad); at++) {
    crushers_Order order = {.kg = bad[at]};
    EXPECT(crushers_Plant_new(&layout, bad[at]).kind == crushers_PlantOrProblem_failed);
    EXPECT(crushers_Plant_run_until(&plant, bad[at]).kind == crushers_NothingOrProblem_failed);
    EXPECT(crushers_Plant_clean_screen(&plant, bad[at]).kind == crushers_NothingOrProblem_failed);
    EXPECT(crushers_Plant_offers(&plant, &order).kind == crushers_IntListOrProblem_failed);
    EXPECT(crushers_Plant_load(&plant, bad[at], &(crushers_Order){.kg = 1}).kind == crushers_IntListOrProblem_failed);
    EXPECT(crushers_Plant_collect(&plant, bad[at]).kind == crushers_IntListOrProblem_failed);
    EXPECT(crushers_Plant_cancel(&plant, bad[at]).kind == crushers_NothingOrProblem_failed);
    EXPECT(crushers_Plant_move(&plant, bad[at], PILE_10, 1).kind == crushers_IntListOrProblem_failed);
    EXPECT(crushers_Plant_move(&plant, PILE_20, bad[at], 1).kind == crushers_IntListOrProblem_failed);
    EXPECT(crushers_Plant_move(&plant, PILE_20, PILE_10, bad[at]).kind == crushers_IntListOrProblem_failed);
    crushers_Booking bookings[] = {{1, bad[at], {.kg = 1}, 0}, {1, PILE_20, order, 0}, {1, PILE_20, {.kg = 1}, bad[at]}};
    for (size_t each = 0; each < COUNT(bookings); each++) {
      EXPECT(crushers_Plant_book(&plant, &bookings[each]).kind == crushers_NothingOrProblem_failed);
    }
  }

  crushers_IntListOrProblem load = crushers_Plant_load(&plant, PILE_20, &(crushers_Order)ORDER(1, limits_dust));
  EXPECT(load.kind == crushers_IntListOrProblem_failed && load.failed.fault == crushers_Fault_not_offered);
  crushers_Text text = crushers_describe(&load.failed);
  const char *message = "station 5: it isn't a pile with enough stone within the order's limits";
  EXPECT(text.size == strlen(message) && memcmp(text.data, message, text.size) == 0);
  crushers_drop_Text(&text);

  // The plant is still there, and as it was.
  expect_offers(&plant, (crushers_Order)ORDER(12, limits_20), 1, (int64_t[]){PILE_20});
  crushers_drop_Plant(&plant);
}

static void test_move_to_the_cone_is_refused(void) {
  crushers_Plant plant = sample_plant();
  crushers_IntListOrProblem moved = crushers_Plant_move(&plant, PILE_20, CONE, 1);
  EXPECT(moved.kind == crushers_IntListOrProblem_failed && moved.failed.fault == crushers_Fault_not_a_pile);
  EXPECT(moved.failed.subject.kind == crushers_Subject_station && moved.failed.subject.station == CONE);
  crushers_drop_Plant(&plant);
}

static void test_curve_as_percent_passing_is_refused(void) {
  Quarry quarry = sample_quarry();
  quarry.stations[CONE].crusher.product.data = (int64_t[CLASSES]){18, 40, 75, 98, 100, 100};
  crushers_PlantOrProblem made = try_plant_of(quarry);
  EXPECT(made.kind == crushers_PlantOrProblem_failed);
  EXPECT(made.failed.subject.kind == crushers_Subject_station && made.failed.subject.station == CONE);

  int64_t good[][CLASSES] = {{36, 80, 150, 196, 200, 200}, {0, 0, 0, 0, 0, 100}};
  for (size_t at = 0; at < COUNT(good); at++) {
    quarry.stations[CONE].crusher.product.data = good[at];
    crushers_Plant plant = plant_of(quarry);
    crushers_drop_Plant(&plant);
  }
}

static void test_grading_as_percent_passing_is_refused(void) {
  crushers_Plant plant = sample_plant();
  crushers_FeedSpec feeds[] = {FEED(AT(7, 0), 60, 2), FEED(AT(8, 0), 60, 2)};
  feeds[1].grading.data = (int64_t[]){3, 6, 10, 18, 40, 100};
  crushers_NothingOrProblem done = crushers_Plant_set_feeds(&plant, (crushers_FeedSpecSlice){feeds, COUNT(feeds)});
  EXPECT(done.kind == crushers_NothingOrProblem_failed);
  EXPECT(done.failed.subject.kind == crushers_Subject_feed && done.failed.subject.feed == 1);
  EXPECT(kg_tipped_by(&plant, AT(9, 0)) == 240000);
  crushers_drop_Plant(&plant);
}

// ---- The largest sizes ----

static void test_largest_move(void) {
  const int64_t most_kg = 3000000000;
  int64_t stock[CLASSES] = {most_kg - 1, 0, 0, 0, 0, 1};
  crushers_StationSpec piles[] = {
    {.kind = crushers_StationSpec_pile, .pile = {most_kg, LIST(stock)}},
    {.kind = crushers_StationSpec_pile, .pile = {.capacity_kg = most_kg}},
  };
  crushers_Plant plant = fed_plant(&(crushers_Layout){LIST(sieves), LIST(piles), 0}, 0, (crushers_FeedSpec)FEED(0, 0, 0));
  expect_stone(crushers_Plant_move(&plant, 0, 1, most_kg), stock);
  expect_stone(crushers_Plant_move(&plant, 1, 0, most_kg), stock);
  crushers_drop_Plant(&plant);
}

// Every weight, rate and minute is the largest that's allowed.
static void test_largest_numbers(void) {
  const int64_t most_kg = 3000000000, most_rate = 3000000, last_minute = 1000000000;
  int64_t parts[CLASSES] = {most_kg / 2, 0, 0, 0, 0, most_kg / 2};
  crushers_StationSpec huge[] = {
    {.kind = crushers_StationSpec_crusher, .crusher = {most_kg, most_rate, 1, LIST(parts), 1}},
    {.kind = crushers_StationSpec_screen, .screen = {most_kg, most_rate, 4000, 100, 100, 100, 100, 0, 2}},
    {.kind = crushers_StationSpec_pile, .pile = {.capacity_kg = most_kg}},
  };
  crushers_Layout huge_layout = {LIST(sieves), LIST(huge), 0};
  crushers_Plant plant = fed_plant(&huge_layout, last_minute - 500, (crushers_FeedSpec){0, most_rate, 100, LIST(parts)});

  crushers_Collection truck = TRUCK(0, {most_kg, LIST(limits_dust)});
  crushers_Plan plan = {.collections = {&truck, 1, 0}, .loader_tonnes_per_hour = 1, .until_minute = last_minute};
  crushers_Forecast forecast = forecast_of(&plant, plan);
  EXPECT(forecast.trucks.data[0].kind == crushers_Outlook_loads);
  EXPECT(forecast.at_end.trucked_kg == most_kg && forecast.at_end.stations.data[2].is_full);
  expect_balance(&forecast.at_end);
  crushers_drop_Forecast(&forecast);

  book(&plant, INT64_MAX, 2, truck.order, last_minute);
  run_until(&plant, last_minute);
  expect_stone(crushers_Plant_collect(&plant, INT64_MAX), (int64_t[CLASSES]){most_kg});
  crushers_drop_Plant(&plant);
}

// A truck comes every quarter of an hour, day and night, for a month. Together they take about the
// mix that the plant makes, so that neither large pile fills.
static void test_long_plan(bool is_booked) {
  enum { TRUCKS = 30 * 24 * 4 };
  static crushers_Collection trucks[TRUCKS + 1];
  crushers_Order orders[] = {ORDER(29, limits_20), ORDER(18, limits_10), ORDER(14, limits_dust)};
  for (int at = 0; at < TRUCKS; at++) trucks[at] = (crushers_Collection)TRUCK(at * 15, orders[at % 3]);

  crushers_Plant plant = fed_plant(&layout, 0, (crushers_FeedSpec)FEED(0, 120, 2));
  for (int at = 0; is_booked && at < TRUCKS; at++) {
    book(&plant, at + 1, PILE_20 + at % 3, trucks[at].order, at * 15);
    trucks[at] = booked_truck(at * 15, trucks[at].order, at + 1);
  }

  crushers_Plan plan = plan_of((crushers_CollectionList){trucks, TRUCKS, 0}, TRUCKS * 15);
  crushers_Forecast forecast = forecast_of(&plant, plan);
  for (int at = 0; at < TRUCKS; at++) EXPECT(forecast.trucks.data[at].kind == crushers_Outlook_loads);
  expect_balance(&forecast.at_end);

  // A quote lists just the bookings that a forecast with its truck puts back.
  trucks[TRUCKS] = (crushers_Collection)TRUCK(0, ORDER(8, limits_dust));
  crushers_Quote quote = quote_of(&plant, plan, trucks[TRUCKS]);
  crushers_Forecast sold = forecast_of(&plant, plan_of(ALL_OF(trucks), TRUCKS * 15));
  size_t listed = 0;
  for (size_t at = 0; at < sold.bookings.size; at++) {
    if (set_aside_minute(&sold, at) == set_aside_minute(&forecast, at)) continue;
    EXPECT(listed < quote.delayed_tickets.size && quote.delayed_tickets.data[listed++] == sold.bookings.data[at].ticket);
  }

  EXPECT(listed == quote.delayed_tickets.size && (listed > 0) == is_booked);
  crushers_drop_Forecast(&sold);
  crushers_drop_Quote(&quote);
  crushers_drop_Forecast(&forecast);
  crushers_drop_Plant(&plant);
}

int main(void) {
  test_against_model(2);
  test_against_model(7);
  test_setting_between_sieves_changes_nothing();

  test_entering_the_coming_rain_keeps_the_feed(false);
  test_entering_the_coming_rain_keeps_the_feed(true);
  test_empty_schedule_stops_the_feed();
  test_feed_that_had_not_started_is_dropped();

  test_full_dust_bin_holds_nothing_back();
  test_open_cone_holds_jaw_back();
  test_clogged_deck_holds_jaw_back();
  test_full_bin_beyond_the_loop_holds_jaw_back();
  test_slow_machine_beyond_the_loop_holds_jaw_back();
  test_slow_machine_is_not_flagged();

  test_small_loads_do_not_overtake_a_booking();
  test_overbooked_dust_bin();

  test_moving_dust_starts_the_plant_again();
  test_moving_a_spoiled_pile_lets_it_start_afresh();

  test_past_minute_is_a_place_in_the_queue();
  test_quote_lists_the_booking_that_it_delays();
  test_dust_that_is_all_set_aside_is_still_dust();

  test_bad_numbers_are_refused();
  test_move_to_the_cone_is_refused();
  test_curve_as_percent_passing_is_refused();
  test_grading_as_percent_passing_is_refused();

  test_largest_move();
  test_largest_numbers();
  test_long_plan(false);
  test_long_plan(true);
  puts("The C tests passed.");
}
