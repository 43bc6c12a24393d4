// Prints the clerk's board for a day at the sample quarry. Give it "rain" for a wet morning, or
// "booked" for the same morning with stone put aside for #106.
#include <inttypes.h>
#include <stdio.h>
#include <stdlib.h>
#include <string.h>

#include "quarry.h"

static const char *const names[] = {
  "jaw", "top deck", "cone", "middle deck", "bottom deck", "20 mm pile", "10 mm pile", "dust bin",
};

typedef struct {
  int number;
  const char *product;
  crushers_Collection collection;
} Ticket;

static const Ticket tickets[] = {
  {102, "20 mm", TRUCK(AT(7, 35), ORDER(28, limits_20))},
  {103, "10 mm", TRUCK(AT(7, 45), ORDER(28, limits_10))},
  {104, "20 mm", TRUCK(AT(8, 0), ORDER(20, limits_20))},
  {105, "dust", TRUCK(AT(9, 30), ORDER(28, limits_dust))},
  {106, "10 mm", TRUCK(AT(11, 0), ORDER(20, limits_10))},
  {107, "dust", TRUCK(AT(13, 0), ORDER(28, limits_dust))},
};

static void give_up(const crushers_Problem *problem) {
  crushers_Text text = crushers_describe(problem);
  fprintf(stderr, "%.*s\n", (int)text.size, text.data);
  crushers_drop_Text(&text);
  exit(1);
}

// In every result, `ok` is the first kind.
#define CHECK(result) ((result).kind == 0 ? (void)0 : give_up(&(result).failed))

static void print_time(int64_t minute) { printf("%02" PRId64 ":%02" PRId64, minute / 60, minute % 60); }

static void print_outlook(const crushers_Outlook *outlook) {
  switch (outlook->kind) {
  case crushers_Outlook_loads:
    printf("loads ");
    print_time(outlook->loads.starts_minute);
    printf("-");
    print_time(outlook->loads.ends_minute);
    printf(" from the %s\n", names[outlook->loads.pile]);
    break;
  case crushers_Outlook_not_due: puts("not today: it comes after closing"); break;
  case crushers_Outlook_queued: puts("not today: the loader is busy"); break;
  case crushers_Outlook_too_little_stone: puts("not today: there won't be enough"); break;
  case crushers_Outlook_no_such_stone: puts("not today: no pile is within its limits"); break;
  case crushers_Outlook_spoken_for: puts("not today: its stone is spoken for"); break;
  }
}

static void print_bookings(const crushers_Report *report) {
  for (size_t at = 0; at < report->bookings.size; at++) {
    const crushers_OpenBooking *open = &report->bookings.data[at];
    printf("  #%" PRId64 " has %.1f t booked on the %s from ", open->booking.ticket, open->booking.order.kg / 1000.0,
           names[open->booking.pile]);
    print_time(open->booking.first_minute);
    if (open->set_aside.is_some) {
      printf(", set aside at ");
      print_time(open->set_aside.value.minute);
      puts(".");
    } else {
      puts(", not set aside yet.");
    }
  }
}

static void print_piles(const crushers_Report *report) {
  printf("\nPiles at ");
  print_time(report->minute);
  printf("%10s", "tonnes");
  for (size_t class = 0; class < COUNT(sieves); class++) printf("%4" PRId64 " mm", sieves[class] / 1000);
  puts("");

  for (size_t at = PILE_20; at <= DUST_BIN; at++) {
    const crushers_StationReport *pile = &report->stations.data[at];
    printf("  %-14s%8.1f", names[at], pile->kg / 1000.0);
    for (size_t class = 0; class < COUNT(sieves) && pile->kg > 0; class++) {
      printf("%6.0f%%", 100.0 * pile->kg_by_class.data[class] / pile->kg);
    }
    puts(pile->is_full ? "  full" : "");
  }

  print_bookings(report);
  if (report->is_feed_held_back) puts("  The feed is held back by a loop.");
  for (size_t at = 0; at < PILE_20; at++) {
    const crushers_StationReport *machine = &report->stations.data[at];
    if (machine->is_stopped) printf("  The %s is stopped by a full bin.\n", names[at]);
    if (machine->is_held_back) printf("  The %s is held back by a loop.\n", names[at]);
    if (machine->clogged_percent > 0) {
      printf("  The %s is %" PRId64 "%% clogged.\n", names[at], machine->clogged_percent);
    }
  }
}

static void print_forecast(const crushers_Plant *plant, const crushers_Plan *plan) {
  crushers_ForecastOrProblem forecast = crushers_Plant_forecast(plant, plan);
  CHECK(forecast);

  puts("\nExpected trucks");
  for (size_t at = 0; at < COUNT(tickets); at++) {
    const Ticket *ticket = &tickets[at];
    printf("  #%d  %" PRId64 " t of %-5s  due ", ticket->number, ticket->collection.order.kg / 1000, ticket->product);
    print_time(ticket->collection.arrives_minute);
    printf("  ");
    print_outlook(&forecast.ok.trucks.data[at]);
  }

  for (size_t at = 0; at < forecast.ok.bookings.size; at++) {
    const crushers_BookingOutlook *booking = &forecast.ok.bookings.data[at];
    printf("  The stone for #%" PRId64, booking->ticket);
    if (booking->set_aside_minute.is_some) {
      printf(" is set aside at ");
      print_time(booking->set_aside_minute.value);
      puts(".");
    } else {
      puts(" isn't set aside today.");
    }
  }

  for (size_t at = 0; at < forecast.ok.full_piles.size; at++) {
    printf("  The %s fills at ", names[forecast.ok.full_piles.data[at].pile]);
    print_time(forecast.ok.full_piles.data[at].minute);
    puts(".");
  }

  for (size_t at = 0; at < forecast.ok.held_back.size; at++) {
    const crushers_HeldBack *held = &forecast.ok.held_back.data[at];
    printf("  The %s is held back by a loop at ", held->mover.kind == crushers_Mover_feed ? "feed" : names[held->mover.machine]);
    print_time(held->minute);
    puts(".");
  }

  print_piles(&forecast.ok.at_end);
  crushers_drop_Forecast(&forecast.ok);
}

static void answer_caller(const crushers_Plant *plant, const crushers_Plan *plan, const char *product,
                          crushers_Collection enquiry) {
  crushers_QuoteOrProblem quote = crushers_Plant_quote(plant, plan, &enquiry);
  CHECK(quote);

  printf("  %" PRId64 " t of %-5s  ", enquiry.order.kg / 1000, product);
  print_outlook(&quote.ok.outlook);
  for (size_t at = 0; at < quote.ok.alongside.size; at++) {
    const crushers_Buildup *other = &quote.ok.alongside.data[at];
    printf("      meanwhile the %s gains %.1f t\n", names[other->pile], other->gained_kg / 1000.0);
  }
  for (size_t at = 0; at < quote.ok.delayed.size; at++) {
    printf("      it would hold up #%d\n", tickets[quote.ok.delayed.data[at]].number);
  }
  for (size_t at = 0; at < quote.ok.delayed_tickets.size; at++) {
    printf("      it would delay the stone booked for #%" PRId64 "\n", quote.ok.delayed_tickets.data[at]);
  }

  crushers_drop_Quote(&quote.ok);
}

// Call this when a truck's loading starts, for the weight that was ordered, as forecasts assume. By
// the time it's weighed out, rain may have put the pile outside the order's limits.
static crushers_IntListOrProblem load_truck(crushers_Plant *plant, crushers_Plan *plan, const crushers_Loading *loading,
                                            const crushers_Collection *truck) {
  crushers_NothingOrProblem done = crushers_Plant_run_until(plant, loading->starts_minute);
  CHECK(done);
  plan->loader_free_minute = loading->ends_minute;
  if (truck->ticket.is_some) return crushers_Plant_collect(plant, truck->ticket.value);
  return crushers_Plant_load(plant, loading->pile, &truck->order);
}

// Books a truck's order on a pile, and has the truck name the ticket.
static void book_truck(crushers_Plant *plant, crushers_Collection *truck, int64_t ticket, int64_t pile,
                       int64_t first_minute) {
  crushers_NothingOrProblem done = crushers_Plant_book(plant, &(crushers_Booking){ticket, pile, truck->order, first_minute});
  CHECK(done);
  truck->ticket = (crushers_IntOrNone){.is_some = true, .value = ticket};
}

int main(int argc, char **argv) {
  bool is_booked = argc == 2 && strcmp(argv[1], "booked") == 0;
  bool is_raining = is_booked || (argc == 2 && strcmp(argv[1], "rain") == 0);
  if (argc > 1 && !is_raining) {
    fputs("usage: weighbridge [rain | booked]\n", stderr);
    return 2;
  }

  crushers_PlantOrProblem made = crushers_Plant_new(&layout, AT(7, 0));
  CHECK(made);
  crushers_Plant *plant = &made.ok;

  crushers_FeedSpec feeds[] = {
    FEED(AT(7, 0), 120, 2), FEED(AT(8, 0), 120, is_raining ? 7 : 2), FEED(AT(16, 0), 0, 2),
  };
  crushers_NothingOrProblem done = crushers_Plant_set_feeds(plant, (crushers_FeedSpecSlice){feeds, COUNT(feeds)});
  CHECK(done);

  crushers_Collection collections[COUNT(tickets)];
  for (size_t at = 0; at < COUNT(tickets); at++) collections[at] = tickets[at].collection;
  crushers_Plan plan = {.collections = LIST(collections), .loader_tonnes_per_hour = 300, .until_minute = AT(16, 0)};

  // It's half past seven, and the day's first truck is at the loader. A quote says how long it'll take.
  int64_t now = AT(7, 30);
  done = crushers_Plant_run_until(plant, now);
  CHECK(done);
  crushers_Collection first = TRUCK(now, {19640, LIST(limits_20)});
  crushers_QuoteOrProblem quote = crushers_Plant_quote(plant, &plan, &first);
  CHECK(quote);
  printf("Ticket #101 for 19.64 t of 20 mm ");
  print_outlook(&quote.ok.outlook);
  if (quote.ok.outlook.kind == crushers_Outlook_loads) {
    crushers_IntListOrProblem load = load_truck(plant, &plan, &quote.ok.outlook.loads, &first);
    CHECK(load);
    crushers_drop_IntList(&load.ok);
  }
  crushers_drop_Quote(&quote.ok);

  // Rain will have spoiled the 10 mm pile by the time that #106 comes, but it's still good at 09:00.
  if (is_booked) book_truck(plant, &collections[4], tickets[4].number, PILE_10, AT(9, 0));

  crushers_Report report = crushers_Plant_report(plant);
  print_piles(&report);
  crushers_drop_Report(&report);

  puts("\nIf one more truck came now");
  answer_caller(plant, &plan, "20 mm", (crushers_Collection)TRUCK(now, ORDER(28, limits_20)));
  answer_caller(plant, &plan, "10 mm", (crushers_Collection)TRUCK(now, ORDER(28, limits_10)));
  answer_caller(plant, &plan, "dust", (crushers_Collection)TRUCK(now, ORDER(28, limits_dust)));

  print_forecast(plant, &plan);
  crushers_drop_Plant(plant);
  return 0;
}
