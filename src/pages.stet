// What each page shows. Every page is a list of lots, with some details of its own.
import text_search
import unicode
import ./affected
import ./gaps
import ./loops { has_loop }
import ./mill { Lot, LotId, Mark, Mill, Transfer }
import ./naming
import ./ranking { SharedSource }
import ./report

pub type Page =
  | lots(query: Text)
  | trace(LotId)
  | affected(source: LotId)
  | shared_sources
  | flagged

// This is worked out when a page opens, since it would take too long for each frame.
pub data Contents { rows: List<LotId>, details: Details }

pub type Details =
  | lots(query: Text)
  | trace(LotId, links: List<Link>)  // a link for each row
  | affected(source: LotId, summary: Text, gap_warning: Text?)
  | shared_sources(sources: List<SharedSource>, gap_warning: Text?)  // a source for each row
  | flagged

// How a row of a trace is related to the lot that's being traced.
pub type Link = source(Transfer) | itself | product(Transfer)

// The row that's selected when the page opens.
pub fn Contents.opening_row(self) -> Size {
  :trace(_, links) = @details else return 0
  links.find(:itself) else panic("a trace has its own lot")
}

pub fn contents_of(mill: Mill, marks: [Mark], flagged: [LotId], page: Page) -> Contents {
  proved require not has_loop(mill)

  match page {
    :lots(query) => search_of(mill, query)
    :trace(id) => trace_of(mill, id)
    :affected(source) => list_of(mill, source)
    :shared_sources => ranking_of(mill, marks)
    :flagged => Contents { rows: flagged, details: :flagged }
  }
}

pub fn list_of(mill: Mill, source: LotId) -> Contents {
  require source < mill.lots.size
  claim result.rows == affected.cartons_from(mill, source)
  claim result.details is :affected(lot, summary, gap_warning)
    and lot == source
    and summary == report.summary(mill, result.rows)
    and gap_warning == report.gap_warning_for_list(gaps.unlisted_in_doubt(mill, source))

  rows = affected.cartons_from(mill, source)
  summary = report.summary(mill, rows)
  gap_warning = report.gap_warning_for_list(gaps.unlisted_in_doubt(mill, source))
  Contents { rows, details: :affected(source, summary, gap_warning) }
}

pub fn ranking_of(mill: Mill, marks: [Mark]) -> Contents {
  proved require not has_loop(mill)
  claim result.details is :shared_sources(sources, gap_warning)
    and sources == ranking.shared_sources(mill, marks)
    and result.rows == sources.map(source => source.lot)
    and gap_warning == report.gap_warning_for_sources(mill, gaps.bad_in_doubt(mill, marks))

  sources = ranking.shared_sources(mill, marks)
  rows = sources.map(source => source.lot)
  gap_warning = report.gap_warning_for_sources(mill, gaps.bad_in_doubt(mill, marks))
  Contents { rows, details: :shared_sources(sources, gap_warning) }
}

// The lot's direct sources, then the lot itself, and then what it went into.
pub fn trace_of(mill: Mill, id: LotId) -> Contents {
  require id < mill.lots.size
  claim result.rows
    == mill.transfers.filter(transfer => transfer.to == id).map(transfer => transfer.from)
      + [id]
      + mill.transfers.filter(transfer => transfer.from == id).map(transfer => transfer.to)
  claim result.details is :trace(lot, links) and lot == id and links.size == result.rows.size

  links = mill.inputs[id].map(transfer => Link.source(transfer))
    + [Link.itself]
    + mill.outputs[id].map(transfer => Link.product(transfer))
  rows = links.map(link => match link {
    :source(transfer) => transfer.from
    :itself => id
    :product(transfer) => transfer.to
  })

  Contents { rows, details: :trace(id, links) }
}

pub fn search_of(mill: Mill, query: Str) -> Contents {
  // Names have been tidied, but notes are as they were written.
  (name, note) = (naming.tidy(query), unicode.trim(query))
  var rows = List<LotId>()
  for id, lot in mill.lots {
    if name.is_empty() or matches(lot, name, note) { rows.push(id) }
  }

  Contents { rows, details: :lots(query) }
}

fn matches(lot: Lot, name: Str, note: Str) -> Bool {
  text_search.contains(lot.name, name)
    or text_search.contains(lot.customer, name)
    or text_search.contains(lot.note, note)
}
