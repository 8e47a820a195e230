import ./fixtures { id_of, long_rework, names, reworked, sample }
import ./mill { Lot, Transfer }
import ./models { expected_ranking }
import ./small_mill { Move, cartons, generated, no_marks }

// Returns each source's name, and how many of its cartons are good.
fn ranking(bad: [Str], good: [Str], mill: Mill = sample().mill) -> Text {
  var marks = List.filled(mill.lots.size, Mark.unknown)
  for name in bad { marks[id_of(mill, name)] = :bad }
  for name in good { marks[id_of(mill, name)] = :good }
  shared_sources(mill, marks)
    .map(source => "{mill.lots[source.lot].name} {source.good_cartons}/{source.cartons}")
    .join(", ")
}

test "three faded cartons from two batches share a roll and its yarn" {
  expect ranking(["C-401", "C-403", "C-404"], ["C-406", "C-408"])
    == "R-202 0/5, Y-103 1/7, Y-101 2/9"
}

test "a good carton counts once, however many routes reach it" {
  expect ranking(["C-401", "C-404"], ["C-403"]) == "R-202 1/5, Y-103 1/7, Y-101 1/9"
}

test "good cartons outweigh a source's size" {
  expect ranking(["C-408"], ["C-404", "C-405"])
    .starts_with("D-304 0/2, R-205 0/2, Y-102 0/5, R-203")
  expect ranking(["C-403"], ["C-404"]).starts_with("D-301 0/3, R-201 0/3, Y-102 0/5, D-302 1/3")
}

test "the sources of a re-dyed batch are shared too" {
  expect ranking(["C-410", "C-411"], ["C-406", "C-408"], reworked().mill)
    == "D-305 0/2, D-304 1/4, R-205 1/4, Y-102 1/8, R-203 1/9, Y-103 1/11, Y-104 2/11, Y-101 2/13"
}

test "a repacked carton is a source, unless it's bad itself" {
  mill = reworked().mill
  good = ["C-406", "C-408"]
  expect ranking(["C-412", "C-413"], good, mill).starts_with("C-405 0/3, D-302 0/5, R-202 0/7")

  with_itself = ranking(["C-412", "C-413", "C-405"], good, mill)
  expect with_itself.starts_with("D-302 0/5") and not with_itself.contains("C-405")
}

test "a repacked carton that's good counts against itself" {
  expect ranking(["C-412"], ["C-405"], reworked().mill).starts_with("C-405 1/3, D-302 1/5")
}

test "each of a thousand re-dyed batches is shared, and they tie in the records' order" {
  loaded = long_rework()
  shared = shared_sources(loaded.mill, loaded.marks).map(source => source.lot)
  expect names(loaded.mill, shared) == List.filled_by(1000, at => "D-{at + 1} ").join("") + "R Y"
}

test "nothing is shared until a carton is marked bad" { expect ranking([], ["C-406"]) == "" }

test "the ranking is what trying every route gives" (moves: List<Move>, chosen: [Mark; 3]) {
  mill = generated(moves)
  var marks = copy no_marks
  for at, carton in cartons { marks[carton] = chosen[at] }
  expect shared_sources(mill, marks) == expected_ranking(mill, marks)
}

type Place = Int where 0 <= it < 16

// Six batches and then ten cartons, in a scrambled order in the records.
fn id_at(place: Place) -> LotId { place * 7 % 16 }

test "however rework branches and meets, the sources and their counts are exact" (
  steps: [(Place, Place); 28],
  bad: [Place; 2],
  is_good: [Bool; 16],
) {
  var mill = Mill.new()
  for id in 0..16 {
    is_batch = [0, 1, 2, 3, 4, 5].any(place => id_at(place) == id)
    mill.add_lot(Lot { name: "{id}", stage: if is_batch { :batch } else { :carton }, kg: 1 })
  }

  for (one, other) in steps {
    (from, to) = (id_at(min(one, other)), id_at(max(one, other)))
    if from != to { mill.add_transfer(Transfer { from, to, kg: 1 }) }
  }

  var marks = List.filled(16, Mark.unknown)
  for place in 6..16 {
    if is_good[place] { marks[id_at(place)] = :good }
  }

  for place in bad { marks[id_at(15 - place % 6)] = :bad }
  expect shared_sources(mill, marks) == expected_ranking(mill, marks)
}
