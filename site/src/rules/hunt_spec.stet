// What a turn should mean, said from the record of it alone. None of this is built into the page.
// It's what `Hunt.play` is proved against, so it mustn't be merged with that code, or call it.
part of hunt

// Every hunter starts at the gate, with the whole morning ahead and nothing dug.
spec fn is_dawn(now: Situation) -> Bool {
  now.minute == 0
    and now.pig_at == wood.gate
    and now.found.is_empty()
    and every square: Square { now.holes[square] == 0 }
}

// What would reach the pig's nose from the fan that was shown, if the truffles lay this way.
spec fn Turn.scent(self, layout: Layout) -> Scent {
  a = @scent_from(layout.first)
  b = @scent_from(layout.second)
  c = @scent_from(layout.third)
  if a == :strong or b == :strong or c == :strong { return :strong }
  if a == :faint or b == :faint or c == :faint { :faint } else { :nothing }
}

spec fn Turn.scent_from(self, square: Square) -> Scent {
  if @before.found.has(square) { :nothing } else { @before.wind().carries(square, @move.square()) }
}

// The outcome is the one that the real truffles and dice give.
spec fn Turn.is_honest(self, secret: Secret, earlier: [Turn]) -> Bool {
  match @move {
    :sniff(square) => {
      roll = secret.roll(square, earlier.count(turn => turn.move == @move))
      @outcome == :reaction(@before.pig.react(@scent(secret.layout), roll))
    }
    :dig(square, minutes) => {
      reach = @before.holes[square] + minutes * @before.wood.soils[square].centimeters_a_minute
      if secret.layout.has(square) and secret.depths[square] <= reach {
        @outcome == :truffle(secret.depths[square])
      } else {
        @outcome is :empty(depth) and depth == min(reach, soil.bottom)
      }
    }
  }
}

// How likely the outcome was if the truffles lay this way, in sides of the die or in lots.
spec fn Turn.likelihood(self, layout: Layout) -> Int {
  is_there = layout.has(@move.square())
  match @outcome {
    :reaction(reaction) => @before.pig.rate(@scent(layout), reaction)
    :empty(depth) if is_there => soil.deeper_than(depth)
    :empty(_) => soil.deeper_than(@before.holes[@move.square()])
    :truffle(_) => if is_there { 1 } else { 0 }
  }
}

// The turn moves the clock and the pig, may deepen one hole and add one truffle, and that's all.
spec fn Turn.leads_to(self, next: Situation) -> Bool {
  square = @move.square()
  depth = if @outcome is :empty(reached) | :truffle(reached) {
    reached
  } else {
    @before.holes[square]
  }

  identical(next.wood, @before.wood)
    and next.pig == @before.pig
    and next.minute == @end_minute()
    and next.pig_at == square
    and (if @outcome is :truffle(_) {
      next.found == @before.found + [square]
    } else {
      next.found == @before.found
    })
    and every other: Square {
      next.holes[other] == if other == square { depth } else { @before.holes[other] }
    }
}

// What the hunter knew after this many turns.
spec fn known_after(turns: [Turn], now: Situation, count: Int) -> Situation {
  if 0 <= count < turns.size { turns[count].before } else { now }
}
