// Compares the screen with the models, after each step of a generated inquiry.
import system { FakeDisk }
import ./app { App }
import ./driver { Driver, escape, squeeze, warnings_in }
import ./mill { Mark, Mill }
import ./models { expected_emptied, expected_left, expected_ranking, has_route, is_in_doubt }
import ./report { mark_text }
import ./small_mill {
  Move, Slot, cartons, cartons_by_customer, generated_records, lot_count, no_marks, sources_in,
}
import ./weights

with Fs, Disk, FileInfo, FileControl = FakeDisk.new()

type Action = mark(carton: Slot, Mark) | shared_sources | affected(choice: u8) | flagged | back

// The words of each row on the screen that begins with a generated lot's name, less any flag.
fn rows_on(screen: Str) -> List<List<Text>> {
  screen.lines()
    .map(line => squeeze(line.replace("!", "")))
    .filter(line => line.starts_with("<"))
    .map(line => line.words().map(word => Text(word)))
}

// What a generated mill's shared sources have to say of gaps.
fn expect_gap_warning(screen: Str, mill: Mill, marks: [Mark]) {
  in_doubt = cartons.filter(id => marks[id] == :bad and is_in_doubt(mill, id))
  expected: List<Text> = match in_doubt {
    [] => []
    [id] => ["A source may be missing: <{id}> has incomplete records."]
    [id, ..] => [
      "A source may be missing: <{id}> and {in_doubt.size - 1} more have incomplete records.",
    ]
  }

  expect warnings_in(screen) == expected
}

test "the shared sources warn of just the bad cartons that don't lead back to yarn by every route" (
  moves: [Move; 36],
  move_count: u8,
  marks: [Mark; lot_count],
) {
  var driver = Driver.new(generated_records(moves[..move_count % 37]))
  driver.app.list_shared_sources()
  for carton in cartons {
    driver.app.mark(carton, marks[carton])
    expect_gap_warning(driver.draw().text(), driver.app.mill, driver.app.marks)
  }
}

fn expect_page(screen: Str, app: App, marks: [Mark]) {
  mill = app.mill
  (bad, good) = (marks.count(mark => mark == :bad), marks.count(mark => mark == :good))
  expect squeeze(screen.lines()[0]).ends_with(" {bad} bad {good} good")
  rows = rows_on(screen)
  match app.page {
    :shared_sources => {
      expect rows.map(row => "{row[0]} {row.last_items(2).join("/")}")
        == expected_ranking(mill, marks).map(row => "<{row.lot}> {row.good_cartons}/{row.cartons}")
      expect_gap_warning(screen, mill, marks)
    }
    :affected(source) => {
      emptied = cartons.filter(id => expected_emptied(mill, id))
      in_order = cartons_by_customer.filter(id => not emptied.has(id)) + emptied
      reached = in_order.filter(carton => has_route(mill, source, carton))
      expect rows.map(row => row.join(" ")) == reached.map(id => {
        customer = if emptied.has(id) {
          "(emptied)"
        } else if mill.lots[id].customer == "" {
          "(not shipped)"
        } else {
          mill.lots[id].customer
        }

        squeeze("<{id}> {expected_left(mill, id)} kg {mark_text(marks[id])} {customer}")
      })

      total = reached.sum(id => expected_left(mill, id))
      gone = reached.count(id => emptied.has(id))
      shipped = reached.count(id => mill.lots[id].customer != "" and not emptied.has(id))
      expect screen.contains(
        "{reached.size.with_noun("carton", "cartons")}, {total} kg: "
          + "{shipped} shipped to {shipped.with_noun("customer", "customers")}, "
          + "{reached.size - gone - shipped} not shipped"
          + if gone == 0 { "." } else { ", {gone} emptied." }
      )
    }
    :flagged => {
      flagged = weights.flagged_lots(mill)
      expect rows.map(row => row[0]) == flagged.map(id => "<{id}>")
      expect flagged.is_empty() or screen.contains("! {flagged.size} flagged")
    }
    :lots(_) | :trace(_) => {}
  }
}

test "after any inquiry, the screen is right for the marks as they are now" (
  moves: [Move; 18],
  actions: [Action; 8],
) {
  var driver = Driver.new(generated_records(moves), 100)
  var marks = copy no_marks
  sources = sources_in(driver.app.mill)

  // The end goes back through the pages that were opened under earlier marks.
  for action in [Action.shared_sources] + actions[..] + List.filled(6, Action.back) {
    keys: Text = match action {
      :mark(carton, mark) => "/<{cartons[carton]}>\r{mark.name[..1]}"
      :shared_sources => "s"
      :affected(choice) => "/<{sources[choice % sources.size]}>\ra"
      :flagged => "w"
      :back => escape
    }

    screen = driver.press(keys).text()
    match action {
      :mark(carton, mark) => marks[cartons[carton]] = mark
      :shared_sources => expect driver.app.page == :shared_sources
      :affected(choice) => expect driver.app.page == :affected(sources[choice % sources.size])
      :flagged => expect driver.app.page == :flagged
      :back => {}
    }

    expect driver.app.marks == marks
    expect_page(screen, driver.app, marks)
  }
}
