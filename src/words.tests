import ./game { play }
import ./puzzle { Puzzle }
import ./soup { nobody, start }

fn new_game() -> Game {
  conditions = [
    Condition { victim: :noodle, neighbor: :leek },
    Condition { victim: :dumpling, neighbor: :crouton, protector: :carrot },
    Condition { victim: :dumpling, neighbor: :carrot, protector: :crouton },
    Condition { victim: :noodle, neighbor: :carrot, protector: :pea },
    Condition { victim: :leek, neighbor: :crouton, protector: :noodle },
    Condition { victim: :dumpling, neighbor: :noodle },
  ]
  Game.new(Puzzle.of(2, conditions) else panic("these make a puzzle"))
}

test "the spoon is drawn on its own rim, and a proposal names who would stay on that rim" {
  var game = new_game()
  load = Group.of([:dumpling, :leek])
  expect board(game).lines() == [
    "",
    "Turn 1 of 17. The soup is piping hot.",
    `  near \_/--  pea crouton dumpling carrot noodle leek`,
    "  far         (nobody)",
  ]
  expect proposal(start, load).lines() == [
    "The spoon would carry the dumpling and the leek to the far rim.",
    "That would leave the pea, the crouton, the carrot and the noodle behind.",
  ]

  _ = play(edit game, load)
  expect board(game).lines()[2..]
    == ["  near        pea crouton carrot noodle", `  far  \_/--  dumpling leek`]
  expect proposal(game.position, Group.of([:leek])).lines()
    == ["The spoon would carry the leek to the near rim.", "That would leave the dumpling behind."]
}

test "the history has each group once, oldest first, and what sailed before what was refused" {
  var game = new_game()
  expect history(game) == ""

  load = Group.of([:dumpling, :leek])
  _ = play(edit game, Group.of([:pea]), is_yes: false)
  for _ in 0..3 { _ = play(edit game, load) }
  _ = play(edit game, nobody)
  expect history(game).lines() == [
    "Loads that sailed left behind:",
    "  pea crouton carrot noodle",
    "  (nobody)",
    "  dumpling leek",
    "Refused loads would have left behind:",
    "  crouton dumpling carrot noodle leek",
  ]
}

test "a no and a spill count as turns but not as trips, when a crossing is compared" {
  var game = new_game()
  shortest = copy game.puzzle.shortest
  _ = play(edit game, shortest[0], is_yes: false)
  _ = play(edit game, nobody)
  for load in shortest { _ = play(edit game, load) }

  expect ending(game, :across) == """

    Everybody is across, on turn 10 of 17!
    Your crossing took 7 trips, and none is shorter.
    The shortest crossing takes 7 trips:
      1. over with the dumpling and the leek
      2. back with nobody
      3. over with the pea and the carrot
      4. back with the dumpling
      5. over with the crouton and the dumpling
      6. back with the leek
      7. over with the noodle and the leek
    The conditions were:
      The dumpling falls apart beside the carrot unless the crouton is present.
      The dumpling falls apart beside the crouton unless the carrot is present.
      The dumpling falls apart beside the noodle.
      The leek wilts beside the crouton unless the noodle is present.
      The noodle gets in a knot beside the carrot unless the pea is present.
      The noodle gets in a knot beside the leek.

    """
}
