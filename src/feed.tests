import ./samples { dry_feed, sieve_microns }

fn checked(specs: [FeedSpec]) -> List<Feed> { checked_feeds(specs, Sieves.new(sieve_microns)) }

test "a feed lasts until the next one starts" {
  feeds = checked([dry_feed(10, 60), dry_feed(20, 0)])
  expect feed_at(feeds, 9) is none
  expect feed_at(feeds, each(10, 19))?.tonnes_per_hour == 60
  expect feed_at(feeds, each(20, 999))?.tonnes_per_hour == 0
}

test "a bad feed is named" {
  good = dry_feed(10, 60)
  for (spec, fault) in [
    (dry_feed(10, 30), Fault.out_of_order),
    (dry_feed(-1, 30), Fault.bad_minute),
    (dry_feed(20, -1), Fault.bad_rate),
    (FeedSpec { ..good, moisture_percent: 101 }, Fault.bad_percent),
    (FeedSpec { ..good, grading: [] }, Fault.bad_grading),
  ] {
    expect checked([good, spec]) fails Problem { subject: :feed(1), fault }
  }
}

test "an hour's minutes add up to the rate" (rate: TonnesPerHour, start: u16) {
  var total = 0
  for minute in 0..60 { total += kg_in_minute(rate, Int(start) + minute) }
  expect total == rate * 1000
}
