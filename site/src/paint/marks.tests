expect [0.016, 0.24, 0.995].map(chance => chance_text(chance, false)) == ["2%", "24%", ">99%"]
expect [0.016, 0.24, 0.995].map(chance => chance_text(chance, true)) == ["2", "24", ">99"]
