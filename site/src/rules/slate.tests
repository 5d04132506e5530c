import ./diary { Visit }
import ./pig { Pig }
import ./review { Verdict }

test "a clearing leaves out the finished mornings, but not one that's finished afterward" {
  var diary = Diary {
    visits: [
      Visit { wood: 1, verdict: :won },
      Visit { wood: 2, pig: :pip, moves: [:sniff(3)] },
      Visit { wood: 3, pig: :duchess, verdict: :lost },
    ],
  }

  expect Slate().tally(diary) == diary
  slate = Slate.clearing(diary)
  expect slate.tally(diary).pigs_in_tally().is_empty()
  expect diary.write(Visit { wood: 2, pig: :pip, moves: [:sniff(3)], verdict: :lost })
  expect Verdict.all.map(verdict => slate.tally(diary).count(verdict)) == [0, 0, 1]
  expect slate.tally(diary).pigs_in_tally() == [:pip]
}

// There are few woods, so that most are written more than once.
type FewWoods = Int where 1 <= it <= 6
type Step = write(FewWoods, Pig, Verdict?) | clear

test "the tally matches a list that gains each morning as it ends, and is emptied by a clearing" (
  steps: List<Step>,
) {
  var diary = Diary {}, slate = Slate(), ended = List<(Pig, Verdict)>()
  for step in steps {
    match step {
      :write(wood, pig, verdict) => if diary.write(Visit { wood, pig, verdict })
          and verdict is some(given) {
        ended.push((pig, given))
      }
      :clear => {
        slate = json.decode<Slate>(json.encode(Slate.clearing(diary)))
        ended.clear()
      }
    }

    tally = slate.tally(diary)
    expect tally.pigs_in_tally() == Pig.all.filter(pig => ended.any(morning => morning.0 == pig))
    for verdict in Verdict.all {
      expect tally.count(verdict) == ended.count(morning => morning.1 == verdict)
      for pig in Pig.all {
        expect tally.count_with(pig, verdict) == ended.count(morning => morning == (pig, verdict))
      }
    }
  }
}
