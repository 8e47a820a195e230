// The state of the interface, and what the user can do to it. Every page is a list of lots.
import text_search
import unicode
import ./affected
import ./gaps
import ./loops { has_loop }
import ./mill { Lot, LotId, Mark, Mill, are_marks_for, is_marked }
import ./naming
import ./records { Records, UnknownColumn }
import ./report
import ./suspects { Suspect }
import ./weights

pub type Page =
  | lots(query: Text)
  | trace(LotId)  // the lot's direct sources, then the lot itself, and then what it went into
  | affected(source: LotId)
  | shared_sources
  | flagged

// How the last attempt to print this page went.
pub type Printing = saved(file: Text) | failed(reason: Text)

type Visit { page: Page, selected: Size, lot: LotId? }

pub type App {
  // The state is copied at each key, so the records are shared between the copies.
  pub readonly mill: Frozen<Mill>,
  pub readonly flagged: List<LotId>,
  pub readonly ignored: List<UnknownColumn>,
  pub readonly marks: List<Mark>,
  pub readonly page: Page = :lots(""),
  pub readonly rows: List<LotId> = [],
  // For a page of affected cartons. They take too long to work out for each frame.
  pub readonly summary: Text = "",
  // For the page of shared sources, which has a row for each suspect.
  pub readonly suspects: List<Suspect> = [],
  // For either of those pages.
  pub readonly gap_warning: Text? = none,
  pub readonly printing: Printing? = none,
  pub selected: Size = 0,
  pub is_typing: Bool = false,
  history: List<Visit> = [],
}
  claim are_marks_for(@mill, @marks)
  claim not has_loop(@mill)
  // What's kept for a page is never out of date.
  claim @flagged == weights.flagged_lots(@mill)
  claim if @page is :lots(query) { @rows == matching_lots(@mill, query) }
  claim if @page is :trace(id) { id < @mill.lots.size and @rows == trace_rows(@mill, id) }
  claim if @page is :affected(source) {
    source < @mill.lots.size
      and @rows == affected.cartons_from(@mill, source)
      and @summary == report.summary(@mill, @rows)
      and @gap_warning == report.gap_warning_for_list(gaps.unlisted_in_doubt(@mill, source))
  }
  claim if @page is :shared_sources {
    @suspects == suspects.shared_sources(@mill, @marks)
      and @rows == @suspects.map(suspect => suspect.lot)
      and @gap_warning == report.gap_warning_for_sources(@mill, gaps.bad_in_doubt(@mill, @marks))
  }
  claim if @page is :flagged { @rows == @flagged }
  // The records never change, and only marking a carton changes a mark.
  claim every method { identical(@mill, old @mill) }
  claim every method except [mark] { @marks == old @marks }
  // What's said about printing never outlasts the page or the marks that were printed.
  claim every method {
    @printing is none or (@page == old @page and @marks == old @marks)
  }

pub fn App.new(take records: Records) -> App {
  proved require not has_loop(records.mill)
  claim identical(result.mill, Frozen.of(old records.mill)) and result.marks == old records.marks

  flagged = weights.flagged_lots(records.mill)
  rows = matching_lots(records.mill, "")
  App {
    mill: Frozen.of(records.mill),
    flagged,
    ignored: records.ignored,
    marks: records.marks,
    rows,
  }
}

pub fn App.cartons_marked(self, mark: Mark) -> Size {
  require mark != :unknown
  claim result == range_list(0, @mill.lots.size).count(id => is_marked(@mill, @marks, id, mark))

  @marks.count(other => other == mark)
}

pub fn App.selected_lot(self) -> LotId? { @rows.get(@selected) }

fn App.show(edit self, take page: Page, selected: Size) {
  claim @page == old page

  match page {
    :lots(query) => @rows = matching_lots(@mill, query)
    :trace(id) => @rows = trace_rows(@mill, id)
    :affected(source) => {
      @rows = affected.cartons_from(@mill, source)
      @summary = report.summary(@mill, @rows)
      @gap_warning = report.gap_warning_for_list(gaps.unlisted_in_doubt(@mill, source))
    }
    :shared_sources => {
      @suspects = suspects.shared_sources(@mill, @marks)
      @rows = @suspects.map(suspect => suspect.lot)
      @gap_warning = report.gap_warning_for_sources(@mill, gaps.bad_in_doubt(@mill, @marks))
    }
    :flagged => @rows = @flagged
  }

  @printing = none
  @page = page
  @selected = selected
}

fn App.open(edit self, take page: Page, selected: Size = 0) {
  if page == @page { return }
  @history.push(Visit { page: @page, selected: @selected, lot: @selected_lot() })
  @show(page, selected)
}

pub fn App.can_go_back(self) -> Bool { not @history.is_empty() }

pub fn App.go_back(edit self) {
  visit = @history.pop() else return
  @show(visit.page, visit.selected)
  @reselect(visit.lot)
}

// A new mark can move a shared source to another row, or take it off the list.
fn App.reselect(edit self, lot: LotId?) {
  if @selected_lot() != lot { @selected = @rows.find_where(id => id == lot) else 0 }
}

pub fn App.trace(edit self, id: LotId) { @open(:trace(id), @mill.inputs[id].size) }

// Steps to the selected source of the lot that's being traced, or else to its first source.
pub fn App.step_to_source(edit self, id: LotId) {
  count = @mill.inputs[id].size
  if count > 0 {
    @trace(@rows[if @selected < count { @selected } else { 0 }])
  }
}

// Steps to the selected lot that this one went into, or else to the first.
pub fn App.step_to_product(edit self, id: LotId) {
  first = @mill.inputs[id].size + 1
  if first < @rows.size { @trace(@rows[max(@selected, first)]) }
}

pub fn App.mark(edit self, carton: LotId, mark: Mark) {
  require @mill.lots[carton].stage == :carton
  claim @marks == (old @marks).with_item_at(carton, mark)
  claim @page == old @page

  lot = @selected_lot()
  @marks[carton] = mark
  @printing = none
  if @page is :shared_sources {
    @suspects = suspects.shared_sources(@mill, @marks)
    @rows = @suspects.map(suspect => suspect.lot)
    @gap_warning = report.gap_warning_for_sources(@mill, gaps.bad_in_doubt(@mill, @marks))
    @reselect(lot)
  }
}

pub fn App.report_printing(edit self, take printing: Printing) { @printing = printing }

pub fn App.list_affected(edit self, source: LotId) { @open(:affected(source)) }

pub fn App.list_shared_sources(edit self) { @open(:shared_sources) }
pub fn App.list_flagged(edit self) { @open(:flagged) }

pub fn App.start_search(edit self) {
  @open(:lots(""))
  @is_typing = true
}

// A lot with exactly this name is selected, even if longer names come before it.
pub fn App.search(edit self, query: Str) {
  @show(:lots(query), 0)
  if @mill.find(query) is some(id) and @rows.find(id) is some(row) { @selected = row }
}

fn trace_rows(mill: Mill, id: LotId) -> List<LotId> {
  require id < mill.lots.size
  claim result
    == mill.transfers.filter(transfer => transfer.to == id).map(transfer => transfer.from)
      + [id]
      + mill.transfers.filter(transfer => transfer.from == id).map(transfer => transfer.to)

  sources = mill.inputs[id].map(transfer => transfer.from)
  sources + [id] + mill.outputs[id].map(transfer => transfer.to)
}

fn matching_lots(mill: Mill, query: Str) -> List<LotId> {
  // Names have been tidied, but notes are as they were written.
  (name, note) = (naming.tidy(query), unicode.trim(query))
  var ids = List<LotId>()
  for id, lot in mill.lots {
    if name.is_empty() or matches(lot, name, note) { ids.push(id) }
  }

  ids
}

fn matches(lot: Lot, name: Str, note: Str) -> Bool {
  text_search.contains(lot.name, name)
    or text_search.contains(lot.customer, name)
    or text_search.contains(lot.note, note)
}
