import ./model { Arrival }
import ./model_files { model_of, station_named }
import ./network { Traffic }
import ./report { Row }
import ./timeline { Event }

fn two_stations(first: Str, second: Str) -> Model {
  model_of(9, [station_named(first), station_named(second)])
}

// Every visit with one of two values in each part, and each place that it could go next.
fn small_visits() -> List<Visit> {
  var visits = List<Visit>()
  for bits in 0..32 {
    arrival = Arrival { time: bits % 2, job: bits / 2 % 2, station: bits / 4 % 2 }
    for next in [none, some(Size(0)), some(Size(1))] {
      visits.push(Visit { arrival, starts: 1 + bits / 8 % 2, leaves: 3 + bits / 16, next })
    }
  }

  visits
}

test "no two visits read alike, even if a station is named after a word of their lines" {
  visits = small_visits()
  var words = Set<Text>()
  for visit in visits {
    line = event(two_stations("a", "b"), visit)
    for word in line.replace(",", "").replace(":", "").words() { words.add(word) }
  }

  for word in words {
    model = two_stations("other", word)
    expect Set.of(visits.map(visit => event(model, visit))).size == visits.size
  }
}

type Count = Int where 1 <= it <= 1_000_000_000_000

// One line of each kind, with this for each of its whole numbers.
fn lines_with(n: Count) -> List<Text> {
  model = two_stations("a", "b")
  arrival = Arrival { time: n, job: n, station: 0 }
  message = Message { kind: :event, event: Event { arrival, origin: 0, serial: 0 } }
  happenings: List<Happening> = [
    :event(Visit { arrival, starts: 2 * n, leaves: n, next: none }),
    :rollback(n, message, n, n),
    :canceled_early(n, message),
    :round_over(n, n),
    :released(n, n, n),
  ]
  counts = Counts {
    events_run: n,
    events_undone: n,
    rollbacks: n,
    rounds: n,
    states_released: n,
    most_states_held: n,
  }

  figures = Figures {
    from: 0,
    to: n,
    came: n,
    done: n,
    holds: n,
    longest_wait: n,
    longest_queue: n,
  }

  happenings.map(what => happening(model, n, what))
    + totals(Totals { ticks: n, counts, traffic: Traffic { sent: n, lost: n, repeated: n } })
    + slice(model, [Row { station: 0, figures }])
    + summary(model, Summary { stations: [figures], left: n, bottleneck: 0 })
}

// A line with a 7 in it shows where the number goes.
test "every whole number in every line is in plain digits" (n: Count) {
  if n == 1 { return }  // Its nouns differ.
  expect lines_with(n) == lines_with(7).map(line => line.replace("7", n.to_radix(10, 1)))
}

test "only a count of 1 has a singular noun" {
  for words in ["undoes 1 event, sends 1 cancellation", "frees 1 saved state from"] {
    expect lines_with(1).any(line => line.contains(words))
  }

  for words in ["undoes 2 events, sends 2 cancellations", "frees 2 saved states from"] {
    expect lines_with(2).any(line => line.contains(words))
  }
}

test ratio {
  0, 7      => "0.00"
  1, 8      => "0.13"
  1, 200    => "0.01"
  1, 201    => "0.00"
  199, 200  => "1.00"
  201, 200  => "1.01"
  12_345, 1 => "12345.00"
  4_999_999_999_999_999, 1_000_000_000_000_000_000 => "0.00"
  5_000_000_000_000_000, 1_000_000_000_000_000_000 => "0.01"
  999_999_999_999_999_999_125_000_000, 1_000_000_000 => "999999999999999999.13"
}

test "a span of 10^18 is shown exactly" {
  to = 1_000_000_000_000_000_000
  figures = Figures {
    from: 0,
    to,
    came: 3000,
    done: 1000,
    holds: 2000,
    busy: 999_949_999_999_999_999,
    total_wait: i128(to) * 1000,
    longest_wait: to,
    total_queue: i128(to) * 1000,
    longest_queue: 1999,
  }

  expect figures_at(two_stations("a", "b"), 1, figures)
    == "b from 0 to 1000000000000000000: came 3000, done 1000, holds 2000, busy 99.99%, "
      + "wait mean 333333333333333333.33 max 1000000000000000000, queue mean 1000.00 max 1999"
}
