import ./grid { at }
import ./review { Record }
import ./slate { Slate }
import ./tally { Tally }

test "each wood is counted once, and only an unfinished one is resumed" {
  var diary = Diary {}
  expect diary.write(Visit { wood: 4, verdict: :won })
  expect diary.write(Visit { wood: 9, moves: [:sniff(3)] })
  expect diary.unfinished_wood() == 9 and diary.visit_to(9).moves == [:sniff(3)]
  expect diary.write(Visit { wood: 9, moves: [:sniff(3)], verdict: :lost })
  expect not diary.write(Visit { wood: 4, verdict: :won })
  expect Verdict.all.map(verdict => Tally.of(diary, Slate()).count(verdict)) == [1, 0, 1]
  expect diary.unfinished_wood() is none
}

test "the first save settles a wood's pig, even with no moves" {
  var diary = Diary {}
  expect diary.visit_to(7, :duchess).pig == :duchess
  expect diary.write(Visit { wood: 7, pig: :pip })
  expect not diary.write(Visit { wood: 7, pig: :duchess, moves: [:sniff(3)] })
  expect not diary.write(Visit { wood: 7, verdict: :lost })
  expect diary.visit_to(7, :duchess) == Visit { wood: 7, pig: :pip }
  expect diary.write(Visit { wood: 7, pig: :pip, moves: [:sniff(3)] })
}

test "a morning that's saved and opened again is the same morning" (
  wood: WoodNumber,
  pig: Pig,
  moves: List<Move>,
) {
  set_time_limit(120s)
  var hunt = Hunt.in_wood(wood, pig), diary = Diary {}
  for move in moves { _ = hunt.play(move) }
  expect diary.write(Visit { wood, pig, moves: hunt.turns.map(turn => turn.move) })
  expect Record.of(json.decode<Diary>(json.encode(diary)).visit_to(wood).replay())
    == Record.of(hunt)
}

test "a morning that the first version of the page saved still opens" {
  saved =
    `{"visits":[{"wood":7,"moves":[{"sniff":76},{"dig":[75,2]},{"dig":[76,4]}],"verdict":"lost"}]}`
  hunt = json.decode<Diary>(saved).visit_to(7).replay()
  expect hunt.turns.map(turn => turn.outcome) == [:reaction(:excited), :empty(12), :truffle(5)]
  expect hunt.now.minute == 15 and hunt.now.found == [at("K7")] and hunt.has_gone_home
  expect hunt.now.pig == :clover
}

test "whatever moves were saved, a replay stays within the morning" (visit: Visit) {
  set_time_limit(120s)
  expect visit.replay().now.minutes_left() >= 0
}

// Otherwise two tabs could go on answering each other's saves for ever.
test "a visit adds to the diary just when writing it would change its wood, and only once" (
  saved: Visit,
  other_pig: Pig,
  more_moves: List<Move>,
  saw_odds: Bool,
  verdict: Verdict?,
) {
  shared_moves = saved.moves[..each(0, saved.moves.size)]
  pig = each(saved.pig, other_pig)
  visit = Visit { wood: saved.wood, pig, moves: shared_moves + more_moves, saw_odds, verdict }
  var diary = Diary { visits: [saved] }
  _ = diary.write(visit)
  expect visit.adds_to(saved) == (diary.visit_to(saved.wood) != saved)
  expect not visit.adds_to(diary.visit_to(saved.wood))
}
