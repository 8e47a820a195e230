// The state of the interface, and what the user can do to it. Every page is a list of lots.
import text_search
import ./mill { Lot, LotId, Mill }
import ./records { Records }

pub type Page = lots(query: Text)

pub type App {
  // The state is copied at each key, so the records are shared between the copies.
  pub readonly mill: Frozen<Mill>,
  pub readonly page: Page = :lots(""),
  pub readonly rows: List<LotId> = [],
  pub selected: Size = 0,
  pub is_typing: Bool = false,
}

pub fn App.new(take records: Records) -> App {
  var app = App { mill: Frozen.of(records.mill) }
  app.search("")
  app
}

pub fn App.start_search(edit self) {
  @search("")
  @is_typing = true
}

// A lot with exactly this name is selected, even if longer names come before it.
pub fn App.search(edit self, query: Str) {
  @page = :lots(query)
  @rows = matching_lots(@mill, query.trim())
  @selected = if @mill.find(query) is some(id) { @rows.find(id) else 0 } else { 0 }
}

fn matching_lots(mill: Mill, query: Str) -> List<LotId> {
  var ids = List<LotId>()
  for id, lot in mill.lots {
    if query.is_empty() or matches(lot, query) { ids.push(id) }
  }

  ids
}

fn matches(lot: Lot, query: Str) -> Bool {
  text_search.contains(lot.name, query)
    or text_search.contains(lot.customer, query)
    or text_search.contains(lot.note, query)
}
