// The message under the urn. It's the notice if there is one, and otherwise says how things stand.
import ./game
import ./notice
import ./pour
import ./progress
import ./rules/bench { Bench }
import ./rules/solver
import ./words

pub live text: Text = notice.text else match pour.phase {
  :dry => words.while_building(game.bench, game.puzzle.jugs)
  :pouring(jug) => words.while_pouring(jug)
  :missed(jug) => words.miss(game.urn, game.puzzle.jugs, jug)
  :won => words.win(game.puzzle.is_potters_shape(game.urn), @ways_found, @ways)
}

live ways = solver.winning_urns(Bench(game.puzzle.pile), game.puzzle.jugs).size
live ways_found = solver.count_ways(progress.wins(game.chosen) + [game.urn])
