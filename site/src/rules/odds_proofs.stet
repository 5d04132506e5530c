// What the proofs in odds.stet need. None of this is built into the page.
part of odds

spec fn comes_before(layout: Layout, first: Int, second: Int, third: Int) -> Bool {
  if layout.first != first { return layout.first < first }
  if layout.second != second { layout.second < second } else { layout.third < third }
}

// The layouts before these three squares have their starting weights, and no others are listed yet.
spec fn is_started(wood: Wood, guesses: [Guess], first: Int, second: Int, third: Int) -> Bool {
  are_counted = every layout: Layout {
    is_due = comes_before(layout, first, second, third) and bayes.starting_weight(wood, layout) > 0
    guesses.count(guess => guess.layout == layout) == if is_due { 1 } else { 0 }
  }

  are_counted and every guess in guesses {
    guess.weight.dropped_bits == 0
      and guess.weight.kept == bayes.starting_weight(wood, guess.layout)
  }
}

// There's room in `layout_count` for all the layouts from these three squares on. It's all
// multiplied by six, to keep the numbers whole.
spec fn has_room(size: Int, first: Int, second: Int, third: Int) -> Bool {
  (a, b, c) = (square_count - first - 1, square_count - second - 1, square_count - third)
  6 * size + a * (a - 1) * (a - 2) + 3 * b * (b - 1) + 6 * c <= 6 * layout_count
}

spec fn units_on(guesses: [Guess], unit_bits: Size, square: Square) -> Int {
  guesses.sum(guess => if guess.layout.has(square) { guess.weight.in_units(unit_bits) } else { 0 })
}

// Rounding to a millionth is half of the error that's allowed. All the rounding of weights comes to
// less than the other half.
proof fn rounding_is_small(odds: Odds, square: Square, chance: Int) {
  spec total = odds.total()
  spec part = units_on(odds.guesses, odds.unit_bits, square)

  require total > 0
  require 0 <= chance <= certain and (chance * total - part * certain).abs() <= total

  claim bayes.is_share(odds.wood, odds.clues, odds.layouts(), square, chance)

  spec unit = Int(2).power(odds.unit_bits)
  spec whole = bayes.total(odds.wood, odds.clues, odds.layouts())
  excess_adds_up(odds.guesses, odds.unit_bits, odds.wood, odds.clues, square)

  // Unless the unit is 1, the heaviest weight alone has `least_kept` units.
  prove every guess in odds.guesses { guess.weight.in_units(odds.unit_bits) <= total }
  prove every guess in odds.guesses {
    guess.weight.dropped_bits != odds.unit_bits
      or guess.weight.in_units(odds.unit_bits) == guess.weight.kept
  }

  prove odds.unit_bits == 0 or total >= least_kept
  prove (unit - 1) * least_kept <= total * unit
  scaling_keeps_order(odds.guesses.size, layout_count, unit - 1)
  prove (total * unit - whole) * least_kept <= total * unit * (layout_count + most_clues)

  scaling_keeps_order(chance * total - part * certain, total, unit)
  scaling_keeps_order(-total, chance * total - part * certain, unit)
  scaling_keeps_order(0, total, unit)
  scaling_keeps_order(0, chance, total * unit - whole)
  scaling_keeps_order(chance, certain, total * unit - whole)
}

// Weights only ever round up, so the excess on one square is part of the excess on all.
proof fn excess_adds_up(
  guesses: [Guess],
  unit_bits: Size,
  wood: Wood,
  clues: [Clue],
  square: Square,
) {
  require clues.size <= most_clues
  require every guess in guesses {
    guess.weight.dropped_bits <= unit_bits
      and guess.weight.is_near(bayes.weight(wood, clues, guess.layout), clues.size)
  }

  spec unit = Int(2).power(unit_bits)
  spec layouts = guesses.map(guess => guess.layout)
  spec rounded = guesses.sum(guess => guess.weight.in_units(unit_bits)) * unit
  spec excess = rounded - bayes.total(wood, clues, layouts)
  claim 0
    <= units_on(guesses, unit_bits, square) * unit - bayes.total_on(wood, clues, layouts, square)
    <= excess
  claim excess * least_kept <= guesses.size * (unit - 1) * least_kept + rounded * most_clues

  last = guesses.last() else return
  excess_adds_up(guesses[..guesses.size - 1], unit_bits, wood, clues, square)
  scaling_keeps_order(clues.size, most_clues, last.weight.amount())
}

// The tickets are dealt out in order, with a run of them for each layout.
spec fn holder(guesses: [Guess], ticket: Int) -> Layout? {
  last = try guesses.last()
  earlier = guesses[..guesses.size - 1]
  if ticket < tickets_in(earlier) { holder(earlier, ticket) } else { last.layout }
}

spec fn tickets_in(guesses: [Guess]) -> Int { guesses.sum(guess => guess.weight.kept) }

proof fn holder_is_at(guesses: [Guess], at: Int, ticket: Int) {
  require 0 <= at < guesses.size
  require tickets_in(guesses[..at]) <= ticket < tickets_in(guesses[..at + 1])
  claim holder(guesses, ticket) == guesses[at].layout

  if at < guesses.size - 1 { holder_is_at(guesses[..guesses.size - 1], at, ticket) }
}

proof fn tickets_held(guesses: [Guess], layout: Layout) {
  claim range_list(0, tickets_in(guesses)).count(ticket => holder(guesses, ticket) == layout)
    == guesses.sum(guess => if guess.layout == layout { guess.weight.kept } else { 0 })

  last = guesses.last() else return
  earlier = guesses[..guesses.size - 1]
  tickets_held(earlier, layout)
  prove every n in 0..=tickets_in(earlier) {
    range_list(0, n).count(ticket => holder(guesses, ticket) == layout)
      == range_list(0, n).count(ticket => holder(earlier, ticket) == layout)
  }

  prove every n in tickets_in(earlier)..=tickets_in(guesses) {
    range_list(0, n).count(ticket => holder(guesses, ticket) == layout)
      == range_list(0, tickets_in(earlier)).count(ticket => holder(guesses, ticket) == layout)
        + (if last.layout == layout { n - tickets_in(earlier) } else { 0 })
  }
}

proof fn equal_weights(guesses: [Guess], layout: Layout, each: Int) {
  require every guess in guesses { guess.layout != layout or guess.weight.kept == each }
  claim guesses.sum(guess => if guess.layout == layout { guess.weight.kept } else { 0 })
    == each * guesses.count(guess => guess.layout == layout)

  if guesses.size > 0 { equal_weights(guesses[..guesses.size - 1], layout, each) }
}
