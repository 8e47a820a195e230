// What the screen shows, and what each key does.
import extra/term_ui as ui
import extra/tui { Style }
import ./app { App, Printing }
import ./mill { LotId, Mark, Mill, Transfer }
import ./pages { Link }
import ./printout { Layout }
import ./ranking { SharedSource }
import ./records { UnknownColumn }
import ./report { kilograms, mark_text }
import ./weights

// Each cell ends in a space, to widen the gap after it, so a title that's aligned right does too.
table Column   | title: Str         | width: ui.Length | align: ui.Align {
  name         | "Lot"              | :fit             | :left
  link         | ""                 | :fixed(12)       | :left
  wide_link    | ""                 | :fixed(16)       | :left
  moved        | "Moved "           | :fit             | :right
  stage        | "Stage"            | :fixed(10)       | :left
  weight       | "Weight "          | :fit             | :right
  weight_left  | "Weight "          | :fit             | :right
  mark         | "Mark"             | :fixed(5)        | :left
  good_cartons | "Good cartons "    | :fit             | :right
  cartons      | "All cartons "     | :fit             | :right
  problems     | "Problem"          | :fill            | :left
  customer     | "Customer"         | :fill            | :left
  note         | "Note"             | :fill            | :left
  details      | "Customer or note" | :fill            | :left
}

// This leaves most of a screen of 24 rows for the table.
const max_detail_rows = 3

const warning = Style { color: :yellow }
const success = Style { color: :green }
const failure = Style { color: :red, bold: true }
const muted = Style { dim: true }

// This runs again after every key, so the state is only changed inside a handler.
pub fn show(edit app: App) {
  title_bar(app)
  contents = copy app.contents
  match contents.details {
    :lots(query) => lots_page(edit app, query)
    :trace(id, _) => trace_page(edit app, id)
    :affected(source, summary, gap_warning) => affected_page(edit app, source, summary, gap_warning)
    :shared_sources(_, gap_warning) => shared_sources_page(edit app, gap_warning)
    :flagged => flagged_page(edit app)
  }

  if app.is_typing { typing_keys(edit app) } else { browsing_keys(edit app) }
}

fn key_row(keys: [(Str, Str)]) {
  var runs = List<tui.Run>()
  for (key, help) in keys {
    runs.push(tui.Run { text: key, style: Style { bold: true } })
    runs.push(tui.Run { text: " {help}  ", style: muted })
  }

  ui.styled_text(runs)
}

fn title_bar(app: App) {
  ui.row(gap: 2, padding: (1, 0), () => {
    ui.label("Towel Lot Tracer", style: Style { bold: true, color: :cyan }, width: :fill)
    if not app.flagged.is_empty() {
      ui.label("! {app.flagged.size.with_commas()} flagged for weight", style: warning)
    }

    for mark in [Mark.bad, Mark.good] {
      count = app.cartons_marked(mark)
      ui.label("{count.with_commas()} {mark.name}", style: mark_style(mark))
    }
  })
}

table mark_style(mark: Mark) -> Style {
  :unknown => Style {}
  :good    => success
  :bad     => failure
}

fn typing_keys(edit app: App) {
  if ui.is_pressed(:escape) { app.is_typing = false }
  if app.rows().size > 1 { key_row([("up and down", "choose a lot")]) } else { ui.label("") }
  key_row([("enter", "finish typing")])
}

fn browsing_keys(edit app: App) {
  if app.selected_lot() is some(id) { lot_keys(edit app, id) }
  if ui.is_pressed(:escape) { app.go_back() }
  if ui.is_pressed(:char('/')) { app.start_search() }
  if ui.is_pressed(:char('s')) { app.list_shared_sources() }
  if ui.is_pressed(:char('w')) { app.list_flagged() }
  if ui.is_pressed(:char('q')) { ui.quit() }

  // The keys that leave a page have a row of their own, since those for a repacked carton's trace
  // can take all of 80 columns.
  ui.key_help()
  var keys: List<(Str, Str)> = [("/", "find")]
  if app.page != :shared_sources { keys.push(("s", "shared sources")) }
  if app.page != :flagged { keys.push(("w", "weight flags")) }
  keys.push(("q", "quit"))
  if app.can_go_back() { keys.push(("escape", "back")) }
  key_row(keys)
}

// The help lists each key that's asked for, so one that would do nothing isn't.
fn lot_keys(edit app: App, id: LotId) {
  if app.page != :trace(id) and ui.is_pressed(:enter, help: "trace") { app.trace(id) }
  if app.mill.lots[id].stage == :carton {
    mark = app.marks[id]
    if mark != :bad and ui.is_pressed(:char('b'), help: "bad") { app.mark(id, :bad) }
    if mark != :good and ui.is_pressed(:char('g'), help: "good") { app.mark(id, :good) }
    if mark != :unknown and ui.is_pressed(:char('u'), help: "unmark") { app.mark(id, :unknown) }
  }

  has_list = app.mill.is_source(id) and app.page != :affected(id)
  if has_list and ui.is_pressed(:char('a'), help: "affected cartons") { app.list_affected(id) }
}

fn page(title: Str, children: fn()) {
  ui.panel(title, height: :fill, gap: 1, padding: (1, 0), children)
}

fn lots_page(edit app: App, query: Str) {
  page("Lots", () => {
    if not app.ignored.is_empty() {
      ui.with_size(height: :fit, (width, _) => {
        for row in ignored_rows(app.ignored, width) { ui.label(row, style: warning) }
      })
    }

    ui.row(gap: 1, () => {
      search_box(edit app, query)
      ui.label("{app.rows().size.with_commas()} of {app.mill.lots.size.with_noun("lot", "lots")}")
    })

    lot_table(edit app, [:name, :stage, :weight, :mark, :customer, :note], "No lot matches.")
  })
}

// Names the columns that there's room for, and counts the rest.
fn ignored_rows(columns: [UnknownColumn], width: Size) -> List<Text> {
  var rows = List<Text>(), row = "Ignored columns:", left_out = 0
  for at, column in columns {
    name = "{column.heading} ({column.file.name}){if at + 1 < columns.size { "," } else { "" }}"
    if tui.display_width("{row} {name}") <= width {
      row.add(" {name}")
    } else if rows.size + 1 < max_detail_rows {
      rows.push(replace(edit row, name))
    } else {
      left_out += 1
    }
  }

  rows.push(row)
  if left_out > 0 { rows.push("and {left_out.with_commas()} more") }
  rows
}

fn search_box(edit app: App, query: Str) {
  ui.label("Find:")
  if not app.is_typing {
    return ui.label(if query.is_empty() { "press /" } else { query }, style: muted, width: :fill)
  }

  var typed = Text(query)
  if ui.text_input("query", edit typed, placeholder: "a lot, a customer or a note") {
    app.is_typing = false
  }

  if typed != query { app.search(typed) }
}

fn trace_page(edit app: App, id: LotId) {
  lot = app.mill.lots[id]
  page("Tracing {lot.title()}", () => {
    ui.column(() => {
      ui.text(weight_summary(app.mill, id))
      if weights.is_flagged(app.mill, id) {
        ui.text("! {report.weight_problems(app.mill, id)}", style: warning)
      }

      // The table cuts these short when the names are long or the screen is narrow.
      if not lot.customer.is_empty() { detail("Shipped to {lot.customer}") }
      if not lot.note.is_empty() { detail("Note: {lot.note}") }
    })

    has_rework = app.rows().any(other => other != id and app.mill.lots[other].stage == lot.stage)
    link: Column = if has_rework { :wide_link } else { :link }
    lot_table(edit app, [link, :moved, :name, :stage, :weight, :mark, :details])
  })

  has_source = not app.mill.inputs[id].is_empty()
  has_product = not app.mill.outputs[id].is_empty()
  if has_source and ui.is_pressed(:left, help: "to source") { app.step_to_source() }
  if has_product and ui.is_pressed(:right, help: "forward") { app.step_to_product() }
}

fn detail(text: Str) {
  ui.column(height: :at_most(max_detail_rows), () => ui.text(text))
}

fn weight_summary(mill: Mill, id: LotId) -> Text {
  lot = mill.lots[id]
  var summary = "Weighs {kilograms(lot.kg)}."
  if lot.stage != :yarn { summary.add(" Made from {kilograms(mill.received(id))}.") }
  if mill.is_source(id) { summary.add(" Passed on {kilograms(mill.passed_on(id))}.") }
  summary
}

fn affected_page(edit app: App, source: LotId, summary: Str, gap_warning: Str?) {
  page("Cartons made from {app.mill.lots[source].title()}", () => {
    ui.column(() => {
      ui.text(summary)
      if gap_warning is some(text) { ui.text(text, style: warning) }
      match app.printing {
        some(:saved(file)) => ui.text("Saved for printing as {file}", style: success)
        some(:failed(reason)) => ui.text("The list wasn't saved: {reason}", style: failure)
        none => {}
      }
    })

    columns: List<Column> = [:name, :weight_left, :mark, :customer, :note]
    lot_table(edit app, columns, "None of it is packed yet.")
  })

  if ui.is_pressed(:char('p'), help: "print") { app.report_printing(print(app, source, :plain)) }
  if ui.is_pressed(:char('d'), help: "print by batch") {
    app.report_printing(print(app, source, :by_batch))
  }
}

fn print(app: App, source: LotId, layout: Layout) -> Printing {
  claim before printout.save(mill, marks, lot, chosen) {
    identical(Frozen.of(mill), app.mill)
      and marks == app.marks
      and lot == source
      and chosen == layout
  }

  claim if result is :saved(file) { printout.save returned file }

  file = printout.save(app.mill, app.marks, source, layout) catch e { return :failed("{e}") }
  :saved(file)
}

fn shared_sources_page(edit app: App, gap_warning: Str?) {
  page("Sources that every bad carton shares", () => {
    if not app.marks.has(:bad) {
      return ui.text("No carton is marked bad yet. Press / to find one, Enter, and then b.")
    }

    ui.column(() => {
      ui.text("The fewer good cartons came from a source, the likelier it is the cause.")
      if gap_warning is some(text) { ui.text(text, style: warning) }
    })

    columns: List<Column> = [:name, :stage, :good_cartons, :cartons, :note]
    lot_table(edit app, columns, "No source leads to all of them.")
  })
}

fn flagged_page(edit app: App) {
  page("Steps that yield more weight than they received", () => {
    lot_table(edit app, [:name, :stage, :weight, :problems], "There are none.")
  })
}

// The table never takes the focus, so that the arrows work while the user types in the search box.
fn lot_table(edit app: App, columns: [Column], if_empty: Str = "") {
  if app.rows().is_empty() { return ui.text(if_empty, style: muted) }
  headings = columns.map(column => {
    ui.TableColumn { title: column.title, width: column.width, align: column.align }
  })

  // It's named by its columns, so that one page's column widths aren't carried over to the next.
  app.selected = ui.table_list(
    "{columns}",
    headings,
    app.rows().size,
    app.selected,
    takes_focus: false,
    (row, at) => {
      style = cell_style(app, app.rows()[row], columns[at])
      ui.label("{cell_text(app, row, columns[at])} ", style: style, align: columns[at].align)
    },
  )
}

fn cell_style(app: App, id: LotId, column: Column) -> Style {
  if column == :name and weights.is_flagged(app.mill, id) {
    warning
  } else {
    mark_style(app.marks[id])
  }
}

fn cell_text(app: App, row: Size, column: Column) -> Text {
  id = app.rows()[row]
  lot = app.mill.lots[id]
  match column {
    :name => if weights.is_flagged(app.mill, id) { "{lot.name} !" } else { lot.name }
    :stage => lot.stage.title
    :weight => kilograms(lot.kg)
    :weight_left => kilograms(weights.left_in(app.mill, id))
    :link | :wide_link => match link_at(app, row) {
      :source(transfer) => "← {rework_word(app.mill, transfer) else "came"} from"
      :itself => "● this lot"
      :product(transfer) => "→ {rework_word(app.mill, transfer) else "went"} into"
    }
    :moved => match link_at(app, row) {
      :source(transfer) | :product(transfer) => kilograms(transfer.kg)
      :itself => ""
    }
    :mark => mark_text(app.marks[id])
    :good_cartons => source_at(app, row).good_cartons.with_commas()
    :cartons => source_at(app, row).cartons.with_commas()
    :problems => report.weight_problems(app.mill, id)
    :customer => report.destination(app.mill, id)
    :note => lot.note
    :details => if lot.stage == :carton { report.destination(app.mill, id) } else { lot.note }
  }
}

fn link_at(app: App, row: Size) -> Link {
  :trace(_, links) = app.contents.details else panic("only a trace has links")
  links[row]
}

fn source_at(app: App, row: Size) -> SharedSource {
  :shared_sources(sources, _) = app.contents.details else panic("only its own page has a source")
  sources[row]
}

fn rework_word(mill: Mill, transfer: Transfer) -> Str? {
  match (mill.lots[transfer.from].stage, mill.lots[transfer.to].stage) {
    (:batch, :batch) => "re-dyed"
    (:carton, :carton) => "repacked"
    else => none
  }
}
