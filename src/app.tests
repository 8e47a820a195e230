import ./fixtures { Spelling, customer_spaced_three_ways, id_of, records_spelled, sample }
import ./small_mill { Move, Slot, cartons, generated_records }

test "the lot with exactly the typed name is selected" {
  lots = "lot,stage,kg,customer\nC-10,carton,1,\nC-1,carton,1,"
  var app = App.new(records.read(lots, "from,to,kg"))
  app.search("c-1")
  expect app.rows() == [0, 1] and app.selected == 1
}

test "a customer is found with two spaces or a line break" {
  var app = App.new(customer_spaced_three_ways())
  app.search("alp hotel")
  expect app.rows() == [1, 2, 3]
}

test "a name is found however it's spelled in the records or the search" (
  ways: [Spelling; 9],
  typed: Spelling,
) {
  var app = App.new(records_spelled(ways))
  app.search(typed.of("box 1 a"))
  expect app.rows() == [1] and app.mill.find(typed.of("box 1 a")) == 1
  app.search(typed.of("alp hôtel"))
  expect app.rows() == [1, 2]
}

test "a note isn't a name, so it's found as it was written" {
  var app = App.new(records.read("lot,stage,kg,customer,note\nY,yarn,1,,Ne  20", "from,to,kg"))
  app.search("ne  20")
  expect app.rows() == [0] and app.mill.lots[0].note == "Ne  20"
}

test "a mark that's made while the shared sources are showing changes them" {
  var app = App.new(sample())
  app.list_shared_sources()
  app.mark(id_of(app.mill, "C-407"), :bad)
  expect app.rows().first() == id_of(app.mill, "D-303")
}

test "however the marks change, the selection stays on its source, or else goes to the likeliest" (
  moves: [Move; 18],
  carton: Slot,
  mark: Mark,
  leaves_page: Bool,
) {
  var start = App.new(generated_records(moves))
  start.mark(cartons[0], :bad)
  start.list_shared_sources()
  for row, source in start.rows() {
    var app = copy start
    app.selected = row
    if leaves_page { app.list_affected(source) }
    app.mark(cartons[carton], mark)
    if leaves_page { app.go_back() }
    expect app.selected_lot() == if app.rows().has(source) { source } else { app.rows().first() }
  }
}

test "going back to a trace selects the same one of two draws from a lot" {
  lots = "lot,stage,kg,customer\nD,batch,5,\nC,carton,5,Spa"
  var app = App.new(records.read(lots, "from,to,kg\nD,C,2\nD,C,3"))
  app.trace(0)
  app.selected = 2
  app.step_to_product()
  app.go_back()
  expect app.rows() == [0, 1, 1] and app.selected == 2
}
