import ./tally { Tally }

const won = Visit { wood: 7, moves: [:dig(76, 1)], verdict: :won }
const lost = Visit { wood: 8, verdict: :lost }

fn holding(visits: [Visit]) -> Ledger { Ledger { diary: Diary { visits } } }

fn counted(ledger: Ledger) -> List<Visit> { Tally.of(ledger.diary, ledger.slate).visits }

fn keeping(visit: Visit, occasion: Occasion, stored: Ledger = Ledger {}) -> Backlog {
  var backlog = Backlog()
  expect backlog.keep(visit, occasion, stored)
  backlog
}

test "a kept morning joins what's stored by then, and counts even after another tab's clearing" {
  stored = Ledger { ..holding([lost]), slate: Slate.clearing(Diary { visits: [lost] }) }
  due = keeping(won, :ending).added_to(stored)
  expect due.diary.visits == [lost, won] and counted(due) == [won]
}

test "a stored morning stands against a kept one, and takes only its look at the odds" {
  theirs = Visit { wood: 7, moves: [:sniff(82)] }
  backlog = keeping(Visit { ..won, saw_odds: true }, :ending)
  expect backlog.added_to(holding([theirs])).diary.visits == [Visit { ..theirs, saw_odds: true }]
}

test "a kept clearing takes the mornings that had ended, and no other tab's later one" {
  var backlog = keeping(won, :ending)
  backlog.clear_tally(holding([lost]))
  expect not backlog.keep(won, :ordinary, holding([lost]))
  expect counted(backlog.added_to(holding([lost]))).is_empty()

  later = each(Visit { wood: 21, verdict: :drawn }, Visit { wood: 7, verdict: :lost }, won)
  expect counted(backlog.added_to(holding([lost, later]))) == [later]
}

test "a kept clearing spares a wood that's hunted again after the diary was lost" {
  var backlog = Backlog()
  backlog.clear_tally(holding([lost]))
  backlog.forget_lost_mornings(Ledger {})
  expect counted(backlog.added_to(holding([lost]))) == [lost]
}

test "an old ending counts only if the tally has never been cleared, in this tab or another" {
  var backlog = keeping(won, :old_ending)
  expect counted(backlog.added_to(holding([lost]))) == [lost, won]
  cleared = Ledger { ..holding([lost]), slate: Slate.clearing(Diary { visits: [lost] }) }
  expect counted(backlog.added_to(cleared)).is_empty()

  backlog = Backlog()
  backlog.clear_tally(holding([lost]))
  expect backlog.keep(won, :old_ending, holding([lost]))
  expect counted(backlog.added_to(holding([lost]))).is_empty()
}

test "if there's room for the diary but not the slate, the clearing is left over" {
  var backlog = keeping(won, :ending)
  backlog.clear_tally(holding([lost]))
  due = backlog.added_to(holding([lost]))
  expect Backlog.left_over(due.slate, Slate()).added_to(Ledger { diary: due.diary }) == due
  expect Backlog.left_over(due.slate, due.slate) == Backlog()
}
