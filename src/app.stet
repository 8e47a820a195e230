// The state of the interface, and what the user can do to it. Every page is a list of lots.
import text_search
import ./mill { Lot, LotId, Mark, Mill }
import ./records { Records }
import ./report
import ./routes
import ./suspects { Suspect }
import ./weights

pub type Page =
  | lots(query: Text)
  | trace(LotId)  // the lot's direct sources, then the lot itself, and then what it went into
  | affected(source: LotId)
  | shared_sources
  | flagged

// How the last attempt to print this page went.
pub type Printing = saved(file: Text) | failed(reason: Text)

type Visit { page: Page, selected: Size }

pub type App {
  // The state is copied at each key, so the records are shared between the copies.
  pub readonly mill: Frozen<Mill>,
  pub readonly flagged: List<LotId>,
  pub readonly marks: List<Mark>,
  pub readonly page: Page = :lots(""),
  pub readonly rows: List<LotId> = [],
  // For a page of affected cartons. It's kept because it takes too long to work out for each frame.
  pub readonly summary: Text = "",
  // For the page of shared sources, one for each row. No mark can change while it's showing.
  pub readonly suspects: List<Suspect> = [],
  pub selected: Size = 0,
  pub is_typing: Bool = false,
  pub printing: Printing? = none,
  history: List<Visit> = [],
}

pub fn App.new(take records: Records) -> App {
  flagged = weights.flagged_lots(records.mill)
  var app = App { mill: Frozen.of(records.mill), flagged, marks: records.marks }
  app.search("")
  app
}

pub fn App.selected_lot(self) -> LotId? { @rows.get(@selected) }

fn App.show(edit self, take page: Page, selected: Size) {
  match page {
    :lots(query) => @rows = matching_lots(@mill, query.trim())
    :trace(id) => {
      sources = @mill.inputs[id].map(transfer => transfer.from)
      @rows = sources + [id] + @mill.outputs[id].map(transfer => transfer.to)
    }
    :affected(source) => {
      @rows = routes.affected_cartons(@mill, source)
      @summary = report.summary(@mill, @rows)
    }
    :shared_sources => {
      @suspects = suspects.shared_sources(@mill, @marks)
      @rows = @suspects.map(suspect => suspect.lot)
    }
    :flagged => @rows = @flagged
  }

  @printing = none
  @page = page
  @selected = selected
}

fn App.open(edit self, take page: Page, selected: Size = 0) {
  if page == @page { return }
  @history.push(Visit { page: @page, selected: @selected })
  @show(page, selected)
}

pub fn App.can_go_back(self) -> Bool { not @history.is_empty() }

pub fn App.go_back(edit self) {
  if @history.pop() is some(visit) { @show(visit.page, visit.selected) }
}

pub fn App.trace(edit self, id: LotId) { @open(:trace(id), @mill.inputs[id].size) }

// Steps to the selected source of the lot that's being traced, or else to its first source.
pub fn App.step_to_source(edit self, id: LotId) {
  count = @mill.inputs[id].size
  if count > 0 {
    @trace(@rows[if @selected < count { @selected } else { 0 }])
  }
}

// Steps to the selected lot that this one went into, or else to the first.
pub fn App.step_to_product(edit self, id: LotId) {
  first = @mill.inputs[id].size + 1
  if first < @rows.size { @trace(@rows[max(@selected, first)]) }
}

pub fn App.mark(edit self, carton: LotId, mark: Mark) {
  require @mill.lots[carton].stage == :carton

  @marks[carton] = mark
}

pub fn App.list_affected(edit self, source: LotId) { @open(:affected(source)) }

pub fn App.list_shared_sources(edit self) { @open(:shared_sources) }
pub fn App.list_flagged(edit self) { @open(:flagged) }

pub fn App.start_search(edit self) {
  @open(:lots(""))
  @is_typing = true
}

// A lot with exactly this name is selected, even if longer names come before it.
pub fn App.search(edit self, query: Str) {
  @show(:lots(query), 0)
  if @mill.find(query) is some(id) and @rows.find(id) is some(row) { @selected = row }
}

fn matching_lots(mill: Mill, query: Str) -> List<LotId> {
  var ids = List<LotId>()
  for id, lot in mill.lots {
    if query.is_empty() or matches(lot, query) { ids.push(id) }
  }

  ids
}

fn matches(lot: Lot, query: Str) -> Bool {
  text_search.contains(lot.name, query)
    or text_search.contains(lot.customer, query)
    or text_search.contains(lot.note, query)
}
