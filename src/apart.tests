// Games in which the player asks how to tell two moods on their chart apart.
import ./playing { game_after, play, stoic_game }

test "two moods on the chart are told apart by the chart alone" {
  var game = stoic_game()
  _ = play(edit game, [
    "mood a --- a b a", "mood b --- a c b", "mood c ^^^ c c c", "mood d --- a b ?",
  ])
  expect game.answer("apart a b")
    == "By your chart, this run ends on --- from a, but on ^^^ from b:\n  bad"
  expect game.answer("apart a c") == "Their faces already tell a from c."
  expect game.answer("apart a d")
    == "Nothing on your chart tells a from d yet. It has no answer for this run:\n  joke"
  expect play(edit game, ["arrow d joke a", "apart a d"])
    == "By your chart, nothing tells a from d. They're one mood."
  expect game.answer(each("apart a e", "apart e a")) == "Your chart has no mood called e."
}

test "blanks don't count once both moods have been led to the same one" {
  var game = game_after([])
  _ = play(edit game, [`mood a /^\ c c c`, `mood b /^\ c c c`, "mood c ---"])
  (left, right) = each(("a", "b"), ("a", "a"), ("c", "c"))
  expect game.answer("apart {left} {right}")
    == "By your chart, nothing tells {left} from {right}. They're one mood."
}

test "apart passes over a nearer blank that can't matter, for one that can" {
  var game = game_after([])
  _ = play(edit game, [
    `mood a /^\ c c d`,
    `mood b /^\ c c e`,
    "mood c ---",
    "mood d ~~~ c ? c",
    "mood e ~~~ c ? c",
  ])

  not_yet = "Nothing on your chart tells a from b yet. It has no answer for this run:\n  joke bad"
  expect game.answer("apart a b") == not_yet
  expect play(edit game, ["arrow d bad z", "arrow e bad z", "apart a b"]) == not_yet
  expect play(edit game, ["mood z ^^^", "apart a b"])
    == "By your chart, nothing tells a from b. They're one mood."
  expect play(edit game, ["arrow e bad c", "apart a b"])
    == "By your chart, this run ends on ^^^ from a, but on --- from b:\n  joke bad"
}
