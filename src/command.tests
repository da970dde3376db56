expect Command.parse(each("", " \t ")) == :nothing
expect Command.parse(" Good news,\tjoke ") == :tell([:good, :joke])
expect Command.parse("LOG") == :log
expect Command.parse("quit now") fails Mistake.usage("quit")

test "a line with one wrong word says nothing to the robot" {
  expect Command.parse("good bad jest") fails Mistake.unknown("good bad jest")
}

test "control characters aren't printed back" {
  expect Command.parse("\u{1b}[2J") fails Mistake.unknown("\u{fffd}[2J")
}
