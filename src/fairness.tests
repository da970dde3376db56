import ./samples { chart_of, stoic }

expect check(stoic())

test "a chart is unfair if it has a blank arrow" {
  expect check(chart_of(["a --- a b a", "b --- a c b", "c ~~~ a c c"]))
  expect not check(chart_of(["a --- a b a", "b --- a c b", "c ~~~ a c ?"]))
}

test "a chart is unfair if it can strand the player" {
  expect not check(chart_of(["a --- a b a", "b --- a c b", "c ~~~ c c c"]))
}

test "a chart is unfair if nothing tells two of its moods apart" {
  expect not check(chart_of(["a --- b c a", "b --- a c b", "c ~~~ a c c"]))
}

test "a chart is no puzzle without lookalikes" {
  expect not check(chart_of(["a --- a b a", "b ^^^ a c b", "c ~~~ a c c"]))
  expect not check(Chart {})
}
