import ./model { Arrival }
import ./samples

fn stations_named(first: Str, second: Str) -> Model {
  service = `"service": {"min": 1, "max": 1}`
  samples.parse("""
    \{"until": 9, "stations": [\{"name": "{first}", {service}}, \{"name": "{second}", {service}}]}
    """)
}

// Every visit with one of two values in each part, and each place that it could go next.
fn small_visits() -> List<Visit> {
  var visits = List<Visit>()
  for bits in 0..32 {
    arrival = Arrival { time: bits % 2, job: bits / 2 % 2, station: bits / 4 % 2 }
    for next in [none, some(Size(0)), some(Size(1))] {
      visits.push(Visit { arrival, starts: 1 + bits / 8 % 2, leaves: 3 + bits / 16, next })
    }
  }

  visits
}

test "no two visits read alike, even if a station is named after a word of their lines" {
  visits = small_visits()
  var words = Set<Text>()
  for visit in visits {
    line = event(stations_named("a", "b"), visit)
    for word in line.replace(",", "").replace(":", "").words() { words.add(word) }
  }

  for word in words {
    model = stations_named("other", word)
    expect Set.of(visits.map(visit => event(model, visit))).size == visits.size
  }
}
