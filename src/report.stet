// Describes lots and affected cartons in words.
import unicode
import ./affected { status_of }
import ./mill { Kg, LotId, Mark, Mill }
import ./weights

pub fn kilograms(kg: Kg) -> Text { "{kg.text().without_trailing_zeros().with_commas()} kg" }

pub fn mark_text(mark: Mark) -> Str {
  if mark == :unknown { "" } else { mark.name }
}

// What a table shows as the lot's customer.
pub fn destination(mill: Mill, id: LotId) -> Str {
  require id < mill.lots.size

  // A customer who may still have towels is always named.
  claim if mill.lots[id].customer != ""
      and weights.grams_out_of(mill, id) != mill.lots[id].kg.units {
    result == mill.lots[id].customer
  }

  lot = mill.lots[id]
  if lot.stage != :carton { return lot.customer }
  match status_of(mill, id) {
    :shipped => lot.customer
    :not_shipped => "(not shipped)"
    :emptied => "(emptied)"
  }
}

// Returns "" if the lot isn't flagged.
pub fn weight_problems(mill: Mill, id: LotId) -> Text {
  kg = mill.lots[id].kg
  var problems = List<Text>()
  if weights.has_gained(mill, id) {
    problems.push("Weighs {kilograms(kg - mill.received(id))} more than it was made from.")
  }

  if weights.is_overdrawn(mill, id) {
    problems.push("Passed on {kilograms(mill.passed_on(id) - kg)} more than it weighs.")
  }

  problems.join(" ")
}

pub fn totals(mill: Mill, cartons: [LotId]) -> Text {
  claim result.starts_with(cartons.size.with_noun("carton", "cartons"))
  claim result.ends_with(kilograms(weights.total_left_in(mill, cartons)))

  weight = kilograms(weights.total_left_in(mill, cartons))
  "{cartons.size.with_noun("carton", "cartons")}, {weight}"
}

pub fn summary(mill: Mill, cartons: [LotId]) -> Text {
  claim result.starts_with(totals(mill, cartons))

  var shipped = 0, not_shipped = 0, emptied = 0, customers = Set<Text>()
  for id in cartons {
    match status_of(mill, id) {
      :shipped => {
        shipped += 1
        customers.add(unicode.name_key(mill.lots[id].customer))
      }
      :not_shipped => not_shipped += 1
      :emptied => emptied += 1
    }
  }

  total = totals(mill, cartons)
  sent = "{shipped.with_commas()} shipped to {customers.size.with_noun("customer", "customers")}"
  kept = "{not_shipped.with_commas()} not shipped"
  "{total}: {sent}, {kept}{if emptied == 0 { "" } else { ", {emptied.with_commas()} emptied" }}."
}

pub fn gap_warning_for_list(in_doubt: [LotId]) -> Text? {
  claim (result is none) == in_doubt.is_empty()

  if in_doubt.is_empty() { return none }
  others = in_doubt.size.with_noun("other carton", "other cartons")
  "Records are incomplete: {others} can't be ruled out."
}

pub fn gap_warning_for_sources(mill: Mill, in_doubt: [LotId]) -> Text? {
  claim (result is none) == in_doubt.is_empty()

  first = try in_doubt.first()
  others = in_doubt.size - 1
  rest = if others == 0 { "has" } else { "and {others.with_commas()} more have" }
  "A source may be missing: {mill.lots[first].name} {rest} incomplete records."
}
