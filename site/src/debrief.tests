// Page tests of the morning's end. In wood 7, the rival's finds are at 6:46, 7:21 and 7:42.
import test_tabs { BrowserTab, css, wait }
import ./player {
  color, dig, go_home, hear_a_save, open_saved, open_wood, pick, play, sniff, tally, text,
  winning_digs,
}
import ./rules/diary { Visit, WoodNumber }
import ./rules/hunt { Hunt }
import ./rules/pig { Pig }
import ./rules/review { Verdict }
import ./rules/rival
import ./rules/situation { Move }

with test_tabs

fn baskets(tab: BrowserTab) -> List<Text> {
  [".mine", ".theirs"].map(side => tab.attribute(css("{side} .basket"), "aria-label") else "")
}

test "finding all three ends the morning, and the sooner basket wins" {
  tab = open_wood()
  play(tab, winning_digs)
  expect text(tab, ".ending h2") == "That’s all three!"
  tab.click("See how he did")
  expect text(tab, ".verdict h2") == "You beat the Reverend!"
  expect text(tab, ".tally") == tally(1, 0, 0)
  expect text(tab, ".reason")
    == "You each found 3 truffles. You had yours by 6:26, and he had his by 7:42."
}

test "the last minutes limit what can be done, and then the morning ends" {
  set_time_limit(120s)
  tab = open_wood()
  for square in ["A1", "B1", "D1", "E1", "F1", "G1"] { dig(tab, square, 15) }
  dig(tab, "G2", 1)
  expect text(tab, ".clock small") == "5 min left"
  pick(tab, "A8")
  expect tab.is_disabled("Sniff") and tab.is_disabled("Dig")
  expect text(tab, ".sniff .hint") == "There isn’t enough of the morning left."
  pick(tab, "G3")
  expect text(tab, ".cost") == "4 min | 5 min"
  dig(tab, "G3", 2)
  expect text(tab, ".clock b, .ending h2") == "8:00 | The morning is over."
}

test "heading home asks first, and calls off a move that's under way" {
  tab = open_wood()
  tab.click("Head home")
  tab.click("Keep hunting")
  pick(tab, "K7")
  tab.click("Dig")
  go_home(tab)
  wait(3s)
  expect text(tab, ".reason") == "You found 0 truffles, and he found 3."
}

test "a morning that ends behind the question about heading home is won all the same" {
  set_time_limit(120s)
  tab = open_wood()
  play(tab, winning_digs[..2])
  pick(tab, "C2")
  tab.type("Minutes of digging", "1")
  tab.click("Dig")
  tab.click("Head home")
  wait(4s)
  expect tab.is_visible("Head home now?")
  tab.click("Go home")
  expect text(tab, ".verdict h2, .tally") == "You beat the Reverend! | {tally(1, 0, 0)}"
  expect text(tab, ".reason")
    == "You each found 3 truffles. You had yours by 6:26, and he had his by 7:42."
}

test "the replay shows both mornings at any minute, and can be played and paused" {
  tab = open_wood()
  dig(tab, "K7", 1)
  go_home(tab)
  expect baskets(tab) == ["1 of 3 truffles", "3 of 3 truffles"]
  tab.type("Time of the morning", "45")
  expect baskets(tab) == ["1 of 3 truffles", "0 of 3 truffles"]
  expect text(tab, ".latest") == "Dig 1 min at K7: Truffle! | Dig 2 min at J8: Empty to 24 cm"
  tab.click("Replay")
  wait(1100ms)
  tab.click("Pause")
  wait(2s)
  expect text(tab, ".transport time") == "6:50"
  expect baskets(tab) == ["1 of 3 truffles", "1 of 3 truffles"]
}

test "the replay starts both mornings from dawn, and runs until the longer one ends" {
  set_time_limit(120s)
  tab = open_wood()
  dig(tab, "K7", 1)
  go_home(tab)
  expect tab.attribute(css(".mine .map"), "aria-label")
    == "You, in a wood with truffles at C2, B7, K7"
  tab.type("Time of the morning", "5")
  expect baskets(tab) == ["0 of 3 truffles", "0 of 3 truffles"]
  tab.click("Replay")
  wait(25s)
  expect text(tab, ".transport time") == "7:42" and tab.is_visible("Replay")
}

test "moving the slider stops the replay at that minute" {
  tab = open_wood()
  go_home(tab)
  tab.click("Replay")
  wait(1s)
  expect text(tab, ".transport button") == "Pause"
  tab.type("Time of the morning", "45")
  expect text(tab, ".transport button") == "Replay"
  wait(2s)
  expect text(tab, ".transport time") == "6:45"
}

test "a truffle that was missed is only shown afterward" {
  tab = open_wood()
  expect color(tab, "C2", x: -35.0).b < 150
  go_home(tab)
  wait(1s)
  expect color(tab, "C2", x: -35.0, map: ".mine .map").b > 220
  expect color(tab, "C3", x: -35.0, map: ".mine .map").b < 150
}

fn column(tab: BrowserTab, number: Int) -> Text { text(tab, ".opinions td:nth-child({number})") }

test "the figures and the tables add up the morning" {
  set_time_limit(120s)
  tab = open_wood()
  sniff(tab, "K7")
  dig(tab, "J7", 5)
  dig(tab, "K7", 3)

  // There's nothing upwind of J1 or F5, and C2 is upwind of F2.
  for square in ["J1", "F2", "F5"] { sniff(tab, square) }
  go_home(tab)

  expect text(tab, ".nose dd")
    == "3 slips in 4 sniffs | She missed 1 real scent, and raised 2 false alarms."
  expect text(tab, ".luck dd")
    == "Good | Your digs’ chances add up to 0.4, and you found 1 truffle."
  expect text(tab, ".comparison td")
    == "You | 1 | 0.4 | 4 | 1 | 12 | 34 | The Reverend | 3 | 2.0 | 15 | 5 | 24 | 102"

  expect column(tab, 1) == "6:00 | 6:06 | 6:14 | 6:18 | 6:24 | 6:29"
  expect tab.texts(css(".opinions td:nth-child(2)"))[1] == "Dig 5 min at J7 (24%)"
  expect tab.texts(css(".opinions td:nth-child(3)"))[2..] == [
    "Truffle!",
    "Excited (a false alarm)",
    "Bored (she missed a scent)",
    "Excited (a false alarm)",
  ]
  expect column(tab, 4).starts_with("Sniff at F8 | Sniff at J8")
  ratings = tab.texts(css(".rating")).filter_map(rating => rating.to_int())
  expect tab.attribute(css(".opinions tr:first-child meter"), "value") == "{ratings[0]}"
  average = F64(ratings.sum()) / 6.0
  expect text(tab, ".instinct .figure") == "{average.round().to_fixed(0)} out of 100"
}

test "the moves sort by his rating, either way, and each keeps its result" {
  set_time_limit(120s)
  tab = open_wood()
  sniff(tab, "K7")
  dig(tab, "J7", 5)
  dig(tab, "K7", 3)
  go_home(tab)
  expect column(tab, 1) == "6:00 | 6:06 | 6:14" and column(tab, 5) == "54 | 86 | 62"
  tab.click("His rating")
  expect column(tab, 1) == "6:00 | 6:14 | 6:06"
  expect column(tab, 3) == "Excited | Truffle! | Empty to 30 cm"
  tab.click("His rating")
  expect column(tab, 1) == "6:06 | 6:14 | 6:00"
  expect column(tab, 3) == "Empty to 30 cm | Truffle! | Excited"
}

fn rivals_moves(wood: WoodNumber, pig: Pig = :clover) -> List<Move> {
  var hunt = Hunt.in_wood(wood, pig)
  while rival.choose(hunt.now) is some(move) { _ = hunt.play(move) }
  hunt.turns.map(turn => turn.move)
}

// Shows the review of a morning in which the player made each of the rival's moves.
fn review_a_copy_of_the_rival(tab: BrowserTab, wood: WoodNumber) {
  open_saved(tab, Visit { wood, moves: rivals_moves(wood), verdict: :drawn })
}

test "a long run of empty digs isn't said to be worth more truffles than there are" {
  set_time_limit(120s)
  tab = open_wood()
  review_a_copy_of_the_rival(tab, 21)
  expect text(tab, ".luck dd")
    == "Rotten | Your digs’ chances add up to 3.8, and you found 0 truffles."
  expect tab.texts(css(".comparison th"))[2] == "Sum of chances"
}

test "a find against long odds isn't called impossible" {
  set_time_limit(120s)
  tab = open_wood("/?wood=4242")
  sniff(tab, "F6")
  sniff(tab, "D5")
  dig(tab, "D2", 3)
  go_home(tab)
  expect text(tab, ".luck dd")
    == "Good | Your digs’ chances add up to less than 0.1, and you found 1 truffle."
  expect text(tab, ".comparison td").starts_with("You | 1 | <0.1 | ")
}

test "the chances of no digs add up to 0.0" {
  tab = open_wood()
  sniff(tab, "F8")
  go_home(tab)
  expect text(tab, ".luck dd")
    == "About fair | Your digs’ chances add up to 0.0, and you found 0 truffles."
  expect text(tab, ".comparison td").starts_with("You | 0 | 0.0 | ")
}

// In the last three of these woods, the digs' chances add up to more than three.
test "wherever a review gives a number of truffles, the wood has that many" {
  set_time_limit(180s)
  tab = open_wood()
  for wood in [1, 26, 27, 49] {
    review_a_copy_of_the_rival(tab, wood)
    screen = tab.screen()
    said = screen.words().list()
    var counts = List<F64>()
    for at in 1..said.size {
      if said[at].starts_with("truffle") and said[at - 1].to_float() is some(count) {
        counts.push(count)
      }
    }

    expect counts.size >= 3 and (counts.max() else 0.0) <= 3.0
  }
}

test "his advice to dig comes with its odds" {
  tab = open_wood()
  for _ in 0..2 { sniff(tab, "K7") }
  pick(tab, "J7")
  expect text(tab, ".chance b") == "30%"
  sniff(tab, "K7")
  go_home(tab)

  // Three minutes in loam reach 84% of truffles.
  expect column(tab, 4).ends_with("Dig 3 min at J7 (25%)")
}

test "his own first move gets full marks" {
  tab = open_wood()
  sniff(tab, "F8")
  go_home(tab)
  expect text(tab, ".opinions td") == "6:00 | Sniff at F8 | Bored | The same | 100"
}

test "the keys do nothing once the morning is over" {
  tab = open_wood()
  go_home(tab)
  for key in ["s", "d", "o"] { tab.press(key) }
  wait(3s)
  expect tab.is_visible("You made no moves.")
  tab.click("Hunt another wood")
  expect tab.is_checked("Show the odds")
}

test "a morning with no moves has no instinct to rate" {
  tab = open_wood()
  go_home(tab)
  expect tab.count(css(".instinct")) == 0 and tab.is_visible("You made no moves.")
}

test "each map shows its own hunter's finds, as of the chosen minute" {
  tab = open_wood()
  tab.set_reduced_motion(true)
  go_home(tab)
  wait(1s)
  expect color(tab, "K7", x: -14.0, y: -22.0, map: ".theirs .map").r > 200
  expect color(tab, "K7", x: -14.0, y: -22.0, map: ".mine .map").r < 170
  tab.type("Time of the morning", "10")
  wait(1s)
  expect color(tab, "K7", x: -14.0, y: -22.0, map: ".theirs .map").r < 170
}

test "a morning that was won stays won in its review, though the rival would win it now" {
  tab = open_wood()
  hear_a_save(tab, [Visit { wood: 7, verdict: :won }])
  tab.reload()
  expect text(tab, ".tally") == tally(1, 0, 0)
  expect text(tab, ".verdict h2") == "You beat the Reverend!"
}

// The three mornings in wood 7 that win, draw and lose against today's rival.
fn morning_that_is(verdict: Verdict) -> List<Move> {
  match verdict {
    :won => winning_digs
    :drawn => rivals_moves(7)
    :lost => [:dig(76, 1)]
  }
}

test "whatever the rival would do now, the headline and the tally give the saved verdict" {
  set_time_limit(180s)
  endings: List<(Verdict, Text, Text)> = [
    (:won, "You beat the Reverend!", tally(1, 0, 0)),
    (:drawn, "It’s a dead heat.", tally(0, 1, 0)),
    (:lost, "The Reverend takes the morning.", tally(0, 0, 1)),
  ]

  tab = open_wood()
  for today in Verdict.all {
    moves = morning_that_is(today)
    for (verdict, headline, figures) in endings {
      open_saved(tab, Visit { wood: 7, moves, saw_odds: true, verdict })
      expect text(tab, ".verdict h2, .tally") == "{headline} | {figures}"
      expect text(tab, ".reason").contains("has changed his play") == (verdict != today)
    }
  }
}

test "a player who digs on until 8:00 in wood 18 gets full marks, and a dead heat" {
  set_time_limit(120s)
  tab = open_wood()
  moves = rivals_moves(18)
  open_saved(tab, Visit { wood: 18, moves: moves[..moves.size - 1] })
  dig(tab, "G3", 4)
  tab.click("See how he did")
  expect text(tab, ".opinions tr:last-child td")
    == "7:54 | Dig 4 min at G3 (20%) | Truffle! | The same | 100"
  expect text(tab, ".verdict h2, .reason")
    == "It’s a dead heat. | You each found 3 truffles. You had yours by 8:00, and he had his by 8:00."
}

test "a win over his old play in wood 18 stands, but the same digs lose today" {
  set_time_limit(120s)
  tab = open_wood("/?wood=18")
  dig(tab, "F2", 10)
  dig(tab, "E2", 6)
  go_home(tab)
  expect text(tab, ".verdict h2, .reason")
    == "The Reverend takes the morning. | You found 2 truffles, and he found 3."

  tab.store(
    :local,
    "diary",
    `{"visits":[{"wood":18,"moves":[{"dig":[16,10]},{"dig":[15,6]}],"saw_odds":true,"verdict":"won"}]}`,
  )
  tab.reload()
  expect text(tab, ".verdict h2, .tally") == "You beat the Reverend! | {tally(1, 0, 0)}"
  expect text(tab, ".reason")
    == "He has changed his play since. The replay and figures show how he plays now."
}

test "a player who copies him with the same pig gets a dead heat, and 100 for each move" {
  set_time_limit(180s)
  (pig, time) = each((Pig.clover, "7:47"), (Pig.pip, "7:52"), (Pig.duchess, "7:19"))
  moves = rivals_moves(4242, pig)
  tab = open_wood()
  open_saved(tab, Visit { wood: 4242, pig, moves })
  tab.click("See how he did")
  expect text(tab, ".verdict h2, .reason")
    == "It’s a dead heat. | You each found 3 truffles. You had yours by {time}, and he had his by {time}."
  expect tab.texts(css(".rating")) == List<Text>.filled(moves.size, "100")
  expect text(tab, ".pig-name, .nose dt")
    == "You both hunted with {pig.label}. | Your pig, {pig.label}"
}

test "Duchess can dig at 7:56, when it's too late to sniff, and the morning then ends" {
  set_time_limit(120s)
  tab = open_wood()
  open_saved(tab, Visit { wood: 4242, pig: :duchess, moves: List.filled(22, Move.sniff(71)) })
  sniff(tab, "F7")
  expect text(tab, ".clock b, .sniff .hint") == "7:56 | There isn’t enough of the morning left."
  expect tab.is_disabled("Sniff") and tab.attribute("Minutes of digging", "max") == "2"
  dig(tab, "F7", 2)
  expect text(tab, ".clock b, .ending h2") == "8:00 | The morning is over."
}

test "Pip can sniff at 7:58, when it's too late to dig, and the review lists all sixty moves" {
  set_time_limit(180s)
  tab = open_wood()
  open_saved(tab, Visit { wood: 4242, pig: :pip, moves: List.filled(59, Move.sniff(82)) })
  expect text(tab, ".clock b") == "7:58" and tab.is_disabled("Dig")
  sniff(tab, "F8")
  expect text(tab, ".clock b, .ending h2") == "8:00 | The morning is over."
  tab.click("See how he did")
  expect tab.count(css(".rating")) == 60 and column(tab, 1).ends_with("7:56 | 7:58")
}
