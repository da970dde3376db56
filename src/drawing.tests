import ./samples { chart_of, face_of }

fn changed(rows: [Str], change: Change) -> Chart {
  var chart = chart_of(rows)
  apply(edit chart, change)
  chart
}

test "a new mood's arrows are blank, and a new face keeps the old arrows" {
  expect changed([], :face("a", face_of("^^^"))) == chart_of(["a ^^^ ? ? ?"])
  expect changed(["a --- a ? b"], :face("a", face_of("^^^"))) == chart_of(["a ^^^ a ? b"])
}

test "an arrow can be drawn or blanked, but only from a mood that's drawn" {
  expect changed(["a --- a a a"], :arrow("a", :bad, "b")) == chart_of(["a --- a b a"])
  expect changed(["a --- a a a"], :arrow("a", :joke, none)) == chart_of(["a --- a a ?"])
  expect changed(["a --- a a b"], :arrow("b", :bad, "a")) fails NoSuchMood { name: "b" }
}

test "erasing a name blanks the arrows to it" {
  expect changed(["a --- a b b", "b ~~~ a a b"], :erase("b")) == chart_of(["a --- a ? ?"])
  expect changed(["a --- a A A", "A ~~~ a A a"], :erase("a")) == chart_of(["A ~~~ ? A ?"])
  expect changed(["a --- a typo a"], :erase("typo")) == chart_of(["a --- a ? a"])
  expect changed(["a --- a a a"], :erase("b")) fails NoSuchMood { name: "b" }
}

expect undrawn(chart_of(["a --- c b c", "b --- d ? a"])) == ["c", "d"]
