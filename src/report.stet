// Describes lots and affected cartons in words.
import unicode
import ./mill { Kg, LotId, Mark, Mill }
import ./weights

pub fn kilograms(kg: Kg) -> Text { "{kg.text().without_trailing_zeros().with_commas()} kg" }

pub fn mark_text(mark: Mark) -> Str {
  if mark == :unknown { "" } else { mark.name }
}

// What a table shows as the lot's customer.
pub fn destination(mill: Mill, id: LotId) -> Str {
  require id < mill.lots.size

  // A customer who may still have towels is always named.
  claim if mill.lots[id].customer != ""
      and weights.grams_out_of(mill, id) != mill.lots[id].kg.units {
    result == mill.lots[id].customer
  }

  if weights.is_emptied(mill, id) { return "(emptied)" }
  lot = mill.lots[id]
  if lot.stage == :carton and lot.customer.is_empty() { "(not shipped)" } else { lot.customer }
}

// Returns "" if the lot isn't flagged.
pub fn weight_problems(mill: Mill, id: LotId) -> Text {
  kg = mill.lots[id].kg
  var problems = List<Text>()
  if weights.has_gained(mill, id) {
    problems.push("Weighs {kilograms(kg - mill.received(id))} more than it was made from.")
  }

  if weights.is_overdrawn(mill, id) {
    problems.push("Passed on {kilograms(mill.passed_on(id) - kg)} more than it weighs.")
  }

  problems.join(" ")
}

pub fn totals(mill: Mill, cartons: [LotId]) -> Text {
  claim result.starts_with(cartons.size.with_noun("carton", "cartons"))
  claim result.ends_with(kilograms(weights.total_left_in(mill, cartons)))

  weight = kilograms(weights.total_left_in(mill, cartons))
  "{cartons.size.with_noun("carton", "cartons")}, {weight}"
}

pub fn summary(mill: Mill, cartons: [LotId]) -> Text {
  claim result.starts_with(totals(mill, cartons))

  with_towels = cartons.filter(id => not weights.is_emptied(mill, id))
  shipped = with_towels.filter(id => not mill.lots[id].customer.is_empty())
  customers = Set.of(shipped.map(id => unicode.name_key(mill.lots[id].customer)))
  total = totals(mill, cartons)
  sent =
    "{shipped.size.with_commas()} shipped to {customers.size.with_noun("customer", "customers")}"
  kept = "{(with_towels.size - shipped.size).with_commas()} not shipped"
  emptied = cartons.size - with_towels.size
  "{total}: {sent}, {kept}{if emptied == 0 { "" } else { ", {emptied.with_commas()} emptied" }}."
}

pub fn gap_warning_for_list(in_doubt: [LotId]) -> Text? {
  claim (result is none) == in_doubt.is_empty()

  if in_doubt.is_empty() { return none }
  others = in_doubt.size.with_noun("other carton", "other cartons")
  "Records are incomplete: {others} can't be ruled out."
}

pub fn gap_warning_for_sources(mill: Mill, in_doubt: [LotId]) -> Text? {
  claim (result is none) == in_doubt.is_empty()

  first = try in_doubt.first()
  others = in_doubt.size - 1
  rest = if others == 0 { "has" } else { "and {others.with_commas()} more have" }
  "A source may be missing: {mill.lots[first].name} {rest} incomplete records."
}
