import ./model { Arrival }
import ./samples

fn stations_named(first: Str, second: Str) -> Model {
  service = `"service": {"min": 1, "max": 1}`
  samples.parse("""
    \{"until": 9, "stations": [\{"name": "{first}", {service}}, \{"name": "{second}", {service}}]}
    """)
}

// Every visit with one of two values in each part, and each place that it could go next.
fn small_visits() -> List<Visit> {
  var visits = List<Visit>()
  for bits in 0..32 {
    arrival = Arrival { time: bits % 2, job: bits / 2 % 2, station: bits / 4 % 2 }
    for next in [none, some(Size(0)), some(Size(1))] {
      visits.push(Visit { arrival, starts: 1 + bits / 8 % 2, leaves: 3 + bits / 16, next })
    }
  }

  visits
}

test "no two visits read alike, even if a station is named after a word of their lines" {
  visits = small_visits()
  var words = Set<Text>()
  for visit in visits {
    line = event(stations_named("a", "b"), visit)
    for word in line.replace(",", "").replace(":", "").words() { words.add(word) }
  }

  for word in words {
    model = stations_named("other", word)
    expect Set.of(visits.map(visit => event(model, visit))).size == visits.size
  }
}

test ratio {
  0, 7      => "0.00"
  1, 8      => "0.13"
  1, 200    => "0.01"
  1, 201    => "0.00"
  199, 200  => "1.00"
  201, 200  => "1.01"
  12_345, 1 => "12345.00"
  4_999_999_999_999_999, 1_000_000_000_000_000_000 => "0.00"
  5_000_000_000_000_000, 1_000_000_000_000_000_000 => "0.01"
  999_999_999_999_999_999_125_000_000, 1_000_000_000 => "999999999999999999.13"
}

test "a span of 10^18 is shown exactly" {
  to = 1_000_000_000_000_000_000
  figures = Figures {
    from: 0,
    to,
    came: 3000,
    done: 1000,
    holds: 2000,
    busy: 999_949_999_999_999_999,
    total_wait: i128(to) * 1000,
    longest_wait: to,
    total_queue: i128(to) * 1000,
    longest_queue: 1999,
  }

  expect figures_at(stations_named("a", "b"), 1, figures)
    == "b from 0 to 1000000000000000000: came 3000, done 1000, holds 2000, busy 99.99%, "
      + "wait mean 333333333333333333.33 max 1000000000000000000, queue mean 1000.00 max 1999"
}
