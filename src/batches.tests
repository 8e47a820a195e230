import ./affected
import ./fixtures {
  id_of, long_rework, names, reworked, reworked_lots, reworked_transfers, reworked_without, sample,
}
import ./models { expected_batch, has_towels_from }
import ./records { Records }
import ./small_mill { Move, batches, generated, sources_in }

fn grouped(loaded: Records, source: Str) -> List<Text> {
  arrange(loaded.mill, id_of(loaded.mill, source)).groups.map(group => {
    batch: Str = if group.batch is some(id) { loaded.mill.lots[id].name } else { "none" }
    "{batch}: {names(loaded.mill, group.cartons)}"
  })
}

test "re-dyed towels belong to the batch that they were dyed in last" {
  expect grouped(reworked(), "R-205") == ["D-304: C-408 C-409", "D-305: C-410 C-411"]
  expect grouped(long_rework(), "Y") == ["D-1000: C"]
}

test "repacking doesn't change a towel's batch, however often it's done" {
  var lots = "lot,stage,kg,customer\nD,batch,1,\n", transfers = "from,to,kg\n"
  for number in 1..=1000 { lots.add("C-{number},carton,1,\n") }
  for number in reverse 1..1000 { transfers.add("C-{number},C-{number + 1},1\n") }
  loaded = records.read(lots, transfers + "D,C-1,1")
  expect grouped(loaded, "C-999") == ["D: C-1000 C-999"]
}

test "a carton from two suspect batches is only under the first" {
  expect grouped(sample(), "R-202") == ["D-301: C-401 C-403 C-402", "D-302: C-404 C-405"]
}

test "a carton from two batches is under the one that put it on the list" {
  expect grouped(sample(), "R-203") == ["D-302: C-403 C-404 C-405", "D-304: C-408 C-409"]

  // C-413 was filled up from D-301.
  expect grouped(reworked(), "C-405") == ["D-302: C-412 C-413 C-405"]
}

test "on a carton's list, a batch that its towels were re-dyed from isn't suspect" {
  loaded = records.read(reworked_lots, reworked_transfers + "C-410,C-409,1")
  expect grouped(loaded, "C-410") == ["D-305: C-410 C-409"]
}

test "a carton only has no batch if none of its records leads back to one" {
  expect grouped(reworked_without(["C-405"]), "C-405") == ["D-301: C-413", "none: C-412 C-405"]
}

test "on a carton's list, a batch that only gave it 0 kg isn't suspect" {
  loaded = records.read(reworked_lots, reworked_transfers + each("D-301,C-405,0", "C-401,C-405,0"))
  expect grouped(loaded, "C-405") == ["D-302: C-412 C-413 C-405"]
  expect arrange(loaded.mill, id_of(loaded.mill, "C-405")).mixed_in.is_empty()
}

test "the groups are those of a model that steps back from each carton" (
  moves: [Move; 18],
  move_count: u8,
) {
  mill = generated(moves[..move_count % 19])
  for source in sources_in(mill) {
    listed = affected.cartons_from(mill, source)
    var expected = List<Group>()
    for at in 0..=batches.size {
      batch: LotId? = batches.get(at)
      cartons = listed.filter(carton => expected_batch(mill, source, carton) == batch)
      if not cartons.is_empty() { expected.push(Group { batch, cartons }) }
    }

    mixed_in = batches.filter(batch => {
      models.is_suspect(mill, source, batch) and listed.any(carton => {
        has_towels_from(mill, batch, carton) and expected_batch(mill, source, carton) != batch
      })
    })

    expect arrange(mill, source) == Grouping { groups: expected, mixed_in }
  }
}

test "no carton changes its group when the transfers of 0 kg into cartons are left out" (
  moves: [Move; 18],
) {
  mill = generated(moves)
  without = generated(moves.filter(move => move.step != :packing or move.kg > 0))
  for source in sources_in(mill) {
    for group in arrange(mill, source).groups {
      for other in arrange(without, source).groups {
        expect group.batch == other.batch or not group.cartons.any(id => other.cartons.has(id))
      }
    }
  }
}
