expect [0, 5, 59, 60, 120].map(clock_time) == ["6:00", "6:05", "6:59", "7:00", "8:00"]

expect [0.0, 0.000001, 0.0099, 0.014, 0.456, 0.996, 1.0].map(percent)
  == ["0%", "<1%", "<1%", "1%", "46%", ">99%", "100%"]
