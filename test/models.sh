# The models that several scripts share. This file isn't a test itself.

# Prints a model in which two stations pass two jobs back and forth until the time $1.
ping_pong() {
  cat <<END
{"until": $1, "stations": [
  {"name": "a", "jobs": 1, "service": {"min": 1, "max": 1}, "next": ["b"]},
  {"name": "b", "jobs": 1, "service": {"min": 1, "max": 1}, "next": ["a"]}]}
END
}
