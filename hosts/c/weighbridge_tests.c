// Tries the sample's own functions on days that its main doesn't have.
#define main weighbridge_main
#include "weighbridge.c"
#undef main

// Returns the sample quarry at 07:00, whose moisture changes at 08:00.
static crushers_Plant sample_plant(int64_t feed_into, int64_t moisture, int64_t later_moisture) {
  crushers_PlantOrProblem made = crushers_Plant_new(&(crushers_Layout){LIST(sieves), LIST(stations), feed_into}, AT(7, 0));
  CHECK(made);
  crushers_FeedSpec feeds[] = {FEED(AT(7, 0), 120, moisture), FEED(AT(8, 0), 120, later_moisture)};
  crushers_NothingOrProblem done = crushers_Plant_set_feeds(&made.ok, (crushers_FeedSpecSlice){feeds, COUNT(feeds)});
  CHECK(done);
  return made.ok;
}

// test/hosts.sh compares this with expected/held_back.txt.
static void print_soaked_board(int64_t feed_into) {
  crushers_Collection collections[COUNT(tickets)];
  for (size_t at = 0; at < COUNT(tickets); at++) collections[at] = tickets[at].collection;

  crushers_Plant plant = sample_plant(feed_into, 12, 12);
  print_forecast(&plant, &(crushers_Plan){LIST(collections), 300, AT(13, 0), 0});
  crushers_drop_Plant(&plant);
}

int main(void) {
  print_soaked_board(JAW);

  // Rock that's tipped straight into the loop is held back in the quarry.
  print_soaked_board(TOP_DECK);
}
