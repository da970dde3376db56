// Proves that the eyebrows are the only sign of the robot's mood. Nothing calls this code. It plays
// a line in two games that have looked the same so far, whose robots may differ in every other way.
part of game

// All that the player knows of a game.
spec fn look_the_same(first: Game, second: Game) -> Bool {
  identical(first.notebook, second.notebook)
    and identical(first.history, second.history)
    and first.test_count == second.test_count
    and first.hint_count == second.hint_count
    and first.status == second.status
}

// Robots with the same face and the same number of moods get the same start.
pub fn starts_the_same(take first_robot: Robot, take second_robot: Robot) -> ProofOnly<Bool> {
  claim result

  if first_robot.face() != second_robot.face()
      or first_robot.secret.moods.size != second_robot.secret.moods.size {
    return proof_only(true)
  }

  first = Game.new(first_robot)
  second = Game.new(second_robot)
  is_same_welcome = first.welcome() == second.welcome()
  proof_only(is_same_welcome and look_the_same(first, second))
}

// Unless a line asks for a test, a hint or the answer, it gets the same reply in both games, and
// they go on looking the same until the robots' eyebrows differ.
pub fn stays_the_same(edit first: Game, edit second: Game, line: Str) -> ProofOnly<Bool> {
  proved require look_the_same(first, second)

  claim result

  if command_in(line) is some(:test_chart | :hint | :give_up) { return proof_only(true) }

  first_reply = first.answer(line)
  second_reply = second.answer(line)

  // Only remarks bring the robots into it. Without this step, the proof takes a long search.
  prove if command_in(line) is not some(:tell(_)) {
    first_reply == second_reply and look_the_same(first, second)
  }

  proof_only(
    first.notebook.transcript != second.notebook.transcript
      or (first_reply == second_reply and look_the_same(first, second))
  )
}
