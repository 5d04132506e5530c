import json

test "a pig is in the tally once she has a finished morning" {
  diary = Diary {
    visits: [
      Visit { wood: 1, pig: :duchess, verdict: :lost },
      Visit { wood: 2, pig: :pip, moves: [:sniff(3)] },
      Visit { wood: 3, verdict: :won },
      Visit { wood: 4, pig: :duchess, verdict: :lost },
    ],
  }

  tally = Tally.of(diary, Slate())
  expect tally.pigs() == [:clover, :duchess]
  expect Pig.all.map(pig => Verdict.all.map(verdict => tally.with_pig(pig).count(verdict)))
    == [[1, 0, 0], [0, 0, 0], [0, 0, 2]]
}

test "a clearing leaves out the finished mornings, but not one that's finished afterward" {
  var diary = Diary {
    visits: [
      Visit { wood: 1, verdict: :won },
      Visit { wood: 2, pig: :pip, moves: [:sniff(3)] },
      Visit { wood: 3, pig: :duchess, verdict: :lost },
    ],
  }

  expect Tally.of(diary, Slate()).visits == diary.visits
  slate = Slate.clearing(diary)
  expect Tally.of(diary, slate).pigs().is_empty()
  expect diary.write(Visit { wood: 2, pig: :pip, moves: [:sniff(3)], verdict: :lost })
  expect Verdict.all.map(verdict => Tally.of(diary, slate).count(verdict)) == [0, 0, 1]
  expect Tally.of(diary, slate).pigs() == [:pip]
}

// There are few woods, so that most are written more than once.
type FewWoods = Int where 1 <= it <= 6
type Step = write(FewWoods, Pig, Verdict?) | clear

test "the tally matches a list that gains each morning as it ends, and is emptied by a clearing" (
  steps: List<Step>,
) {
  var diary = Diary {}, slate = Slate(), ended = List<(Pig, Verdict)>()
  for step in steps {
    match step {
      :write(wood, pig, verdict) => if diary.write(Visit { wood, pig, verdict })
          and verdict is some(given) {
        ended.push((pig, given))
      }
      :clear => {
        slate = json.decode<Slate>(json.encode(Slate.clearing(diary)))
        ended.clear()
      }
    }

    tally = Tally.of(diary, slate)
    expect tally.pigs() == Pig.all.filter(pig => ended.any(morning => morning.0 == pig))
    for verdict in Verdict.all {
      expect tally.count(verdict) == ended.count(morning => morning.1 == verdict)
      for pig in Pig.all {
        expect tally.with_pig(pig).count(verdict)
          == ended.count(morning => morning == (pig, verdict))
      }
    }
  }
}
