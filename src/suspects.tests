import ./fixtures { Move, cartons, expected_suspects, generated, id_of, sample }

// Returns each source's name, and how many of its cartons are good.
fn ranking(bad: [Str], good: [Str]) -> Text {
  mill = sample().mill
  var marks = List.filled(mill.lots.size, Mark.unknown)
  for name in bad { marks[id_of(mill, name)] = :bad }
  for name in good { marks[id_of(mill, name)] = :good }
  shared_sources(mill, marks)
    .map(suspect => "{mill.lots[suspect.lot].name} {suspect.good_cartons}/{suspect.cartons}")
    .join(", ")
}

test "three faded cartons from two batches share a roll and its yarn" {
  expect ranking(["C-401", "C-403", "C-404"], ["C-406", "C-408"])
    == "R-202 0/5, Y-103 1/7, Y-101 2/9"
}

test "a good carton counts once, however many routes reach it" {
  expect ranking(["C-401", "C-404"], ["C-403"]) == "R-202 1/5, Y-103 1/7, Y-101 1/9"
}

test "good cartons outweigh a source's size" {
  expect ranking(["C-408"], ["C-404", "C-405"])
    .starts_with("D-304 0/2, R-205 0/2, Y-102 0/5, R-203")
  expect ranking(["C-403"], ["C-404"]).starts_with("D-301 0/3, R-201 0/3, Y-102 0/5, D-302 1/3")
}

test "nothing is shared until a carton is marked bad" { expect ranking([], ["C-406"]) == "" }

test "the ranking is what trying every route gives" (moves: List<Move>, chosen: [Mark; 3]) {
  mill = generated(moves)
  var marks = List.filled(12, Mark.unknown)
  for at, carton in cartons { marks[carton] = chosen[at] }
  expect shared_sources(mill, marks) == expected_suspects(mill, marks)
}
