// The state of the interface, and what the user can do to it.
import ./loops { has_loop }
import ./mill { LotId, Mark, Mill, are_marks_for, is_marked }
import ./pages { Contents, Link, Page }
import ./records { Records, UnknownColumn }
import ./weights

// How the last attempt to print this page went.
pub type Printing = saved(file: Text) | failed(reason: Text)

type Visit { page: Page, selected: Size, lot: LotId? }

pub type App {
  // The state is copied at each key, so the records and the page's contents are shared between the
  // copies.
  pub readonly mill: Frozen<Mill>,
  pub readonly flagged: List<LotId>,
  pub readonly ignored: List<UnknownColumn>,
  pub readonly marks: List<Mark>,
  pub readonly page: Page,
  pub readonly contents: Frozen<Contents>,
  pub readonly printing: Printing? = none,
  pub selected: Size = 0,
  pub is_typing: Bool = false,
  history: List<Visit> = [],
}
  claim are_marks_for(@mill, @marks)
  claim not has_loop(@mill)
  // What's kept for a page is never out of date.
  claim @flagged == weights.flagged_lots(@mill)
  claim match @page {
    :lots(query) => @contents.value == pages.search_of(@mill, query)
    :trace(id) => id < @mill.lots.size and @contents.value == pages.trace_of(@mill, id)
    :affected(id) => id < @mill.lots.size and @contents.value == pages.list_of(@mill, id)
    :shared_sources => @contents.value == pages.ranking_of(@mill, @marks)
    :flagged => @contents.rows == @flagged and @contents.details is :flagged
  }
  // The records never change, and only marking a carton changes a mark.
  claim every method { identical(@mill, old @mill) }
  claim every method except [mark] { @marks == old @marks }
  // What's said about printing never outlasts the page or the marks that were printed.
  claim every method {
    @printing is none or (@page == old @page and @marks == old @marks)
  }

pub fn App.new(take records: Records) -> App {
  proved require not has_loop(records.mill)
  claim identical(result.mill, Frozen.of(old records.mill)) and result.marks == old records.marks

  flagged = weights.flagged_lots(records.mill)
  page = Page.lots("")
  contents = Frozen.of(pages.contents_of(records.mill, records.marks, flagged, page))
  App {
    mill: Frozen.of(records.mill),
    flagged,
    ignored: records.ignored,
    marks: records.marks,
    page,
    contents,
  }
}

pub fn App.cartons_marked(self, mark: Mark) -> Size {
  require mark != :unknown
  claim result == range_list(0, @mill.lots.size).count(id => is_marked(@mill, @marks, id, mark))

  @marks.count(other => other == mark)
}

pub fn App.rows(self) -> [LotId] { @contents.rows }
pub fn App.selected_lot(self) -> LotId? { @rows().get(@selected) }

fn App.show(edit self, take page: Page) {
  claim @page == old page

  @contents = Frozen.of(pages.contents_of(@mill, @marks, @flagged, page))
  @printing = none
  @page = page
  @selected = @contents.opening_row()
}

fn App.open(edit self, take page: Page) {
  if page == @page { return }
  @history.push(Visit { page: @page, selected: @selected, lot: @selected_lot() })
  @show(page)
}

pub fn App.can_go_back(self) -> Bool { not @history.is_empty() }

pub fn App.go_back(edit self) {
  visit = @history.pop() else return
  @show(visit.page)
  @selected = visit.selected
  @reselect(visit.lot)
}

// A new mark can move a shared source to another row, or take it off the list.
fn App.reselect(edit self, lot: LotId?) {
  if @selected_lot() != lot { @selected = @rows().find_where(id => id == lot) else 0 }
}

pub fn App.trace(edit self, id: LotId) { @open(:trace(id)) }
pub fn App.step_to_source(edit self) { @step(link => link is :source(_)) }
pub fn App.step_to_product(edit self) { @step(link => link is :product(_)) }

// Traces the selected lot if its link leads the right way, or else the first whose link does.
fn App.step(edit self, leads_right_way: fn(Link) -> Bool) {
  :trace(_, links) = @contents.details else return
  first = links.find_where(leads_right_way) else return
  is_chosen = links.get(@selected) is some(link) and leads_right_way(link)
  @trace(@rows()[if is_chosen { @selected } else { first }])
}

pub fn App.mark(edit self, carton: LotId, mark: Mark) {
  require @mill.lots[carton].stage == :carton
  claim @marks == (old @marks).with_item_at(carton, mark)
  claim @page == old @page

  lot = @selected_lot()
  @marks[carton] = mark
  @printing = none

  // No other page's contents depend on the marks.
  if @page is :shared_sources {
    @contents = Frozen.of(pages.contents_of(@mill, @marks, @flagged, @page))
    @reselect(lot)
  }
}

pub fn App.report_printing(edit self, take printing: Printing) { @printing = printing }

pub fn App.list_affected(edit self, source: LotId) { @open(:affected(source)) }

pub fn App.list_shared_sources(edit self) { @open(:shared_sources) }
pub fn App.list_flagged(edit self) { @open(:flagged) }

pub fn App.start_search(edit self) {
  @open(:lots(""))
  @is_typing = true
}

// A lot with exactly this name is selected, even if longer names come before it.
pub fn App.search(edit self, query: Str) {
  @show(:lots(query))
  if @mill.find(query) is some(id) and @rows().find(id) is some(row) { @selected = row }
}
