import ./samples { chart_of, stoic_robot }

test "names and their order don't matter, even if they're the robot's own, swapped" {
  chart = chart_of([
    "calm ~~~ sad calm calm",
    "tense --- sad calm sad",
    "brittle --- sad tense brittle",
    "sad --- sad brittle sad",
  ])
  expect judge(stoic_robot("calm"), chart, ["sad"]) == :wins("sad")
  expect judge(stoic_robot("sad"), chart, ["calm"]) == :wins("calm")
}

test "a mood may be drawn twice, and a spare one does no harm" {
  chart = chart_of([
    "spare --- ? ? spare",
    "a --- a2 b a",
    "a2 --- a b a2",
    "b --- a c b",
    "c --- a2 d a",
    "d ~~~ a d d",
  ])
  expect judge(stoic_robot("tense"), chart, ["spare"]) == :wins("b")
}

test "the run begins at the robot's present mood" {
  chart = chart_of(["flat --- flat flat flat"])
  var robot = stoic_robot("calm")
  expect judge(robot, chart, ["flat"]) == :flawed([:exposed("flat", [:bad, :bad, :bad])])
  robot.hear(:bad)
  expect judge(robot, chart, ["flat"]) == :flawed([:exposed("flat", [:bad, :bad])])
}

test "a chart with one blank doesn't win" {
  chart = chart_of(["a --- a b a", "b --- a c b", "c --- a d a", "d ~~~ a d ?"])
  expect judge(stoic_robot("brittle"), chart, ["b", "c"])
    == :flawed([:exposed("b", [:bad]), :unfinished("c", [:bad, :joke])])
}

expect judge(stoic_robot("calm"), Chart {}, []) == :flawed([])
