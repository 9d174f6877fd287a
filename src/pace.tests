test "the first estimate is taken at its word" { expect Pace {}.correct(10m) == 10m }

test "slow steps stretch an estimate in proportion" {
  var pace = Pace {}
  pace.record(10m, 15m)
  expect pace.correct(20m) == 30m and pace.correct(0s) == 0s
}

test "quick steps make up for slow ones, but never shorten an estimate" {
  var pace = Pace {}
  pace.record(1s, 5s)
  pace.record(10m, 1m)
  expect pace.correct(20m) == 20m
}

test "a correction rounds up" {
  expect Pace { estimated: 3us, taken: 4us }.correct(1us) == 2us
}

test "a correction that's too long to hold isn't cut down to fit" {
  expect Pace { estimated: 1us, taken: 24h }.correct(each(1m, 24h)) is none
}
