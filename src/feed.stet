import ./problem {
  Fault, Minute, Problem, TonnesPerHour, checked_minute, checked_percent, checking,
}
import ./sieves { Sieves }
import ./stone { Kg, Percent, is_grading }

// The rock that the quarry sends, from one minute until the next feed starts.
pub data FeedSpec {
  from_minute: Int,
  // This is 0 for a break.
  tonnes_per_hour: Int,
  moisture_percent: Int,
  // Parts by weight of each size class, and not percent passing.
  grading: List<Int>,
}

pub data Feed { from: Minute, tonnes_per_hour: TonnesPerHour, moisture: Percent, grading: List<Kg> }

pub fn checked_feeds(specs: [FeedSpec], sieves: Sieves) -> List<Feed> fails Problem {
  claim if succeeds {
    every feed in result { is_grading(feed.grading, sieves.microns.size) }
  }

  claim if succeeds {
    result.size == specs.size and every at, feed in result {
      feed.from == specs[at].from_minute and feed.from >= result[0].from
    }
  }

  var feeds = List<Feed>()
  for at, spec in specs {
    feed = checking(:feed(at), () => checked_feed(spec, sieves))
    if feeds.last() is some(before) and before.from >= feed.from {
      fail Problem { subject: :feed(at), fault: :out_of_order }
    }

    feeds.push(feed)
  }

  feeds
}

fn checked_feed(spec: FeedSpec, sieves: Sieves) -> Feed fails Fault {
  Feed {
    from: checked_minute(spec.from_minute),
    tonnes_per_hour: TonnesPerHour.of(spec.tonnes_per_hour) else fail :bad_rate,
    moisture: checked_percent(spec.moisture_percent),
    grading: sieves.checked_grading(spec.grading),
  }
}

// Returns the feed that's in force, or none if the first hasn't started.
pub fn feed_at(feeds: [Feed], minute: Minute) -> read Feed? {
  feeds.get(feeds.partition_point(feed => feed.from <= minute) - 1)
}

// Returns one minute's share of an hourly rate. Any 60 minutes in a row add up to the rate exactly.
pub fn kg_in_minute(rate: TonnesPerHour, minute: Minute) -> Kg {
  done = minute % 60
  rate * 1000 * (done + 1) / 60 - rate * 1000 * done / 60
}
