test "each wood is counted once, and only an unfinished one is resumed" {
  var diary = Diary {}
  diary.write(Visit { wood: 4, verdict: :won })
  diary.write(Visit { wood: 9, moves: [:sniff(3)] })
  expect diary.unfinished_wood() == 9 and diary.visit_to(9).moves == [:sniff(3)]
  diary.write(Visit { wood: 9, verdict: :lost })
  diary.write(Visit { wood: 4, verdict: :won })
  expect Verdict.all.map(verdict => diary.count(verdict)) == [1, 0, 1]
  expect diary.unfinished_wood() is none
}

test "whatever moves were saved, a replay stays within the morning" (visit: Visit) {
  set_time_limit(120s)
  expect visit.replay().now.minutes_left() >= 0
}
