// Describes lots and affected cartons in words.
import unicode
import ./mill { Kg, LotId, Mark, Mill }
import ./weights

pub fn kilograms(kg: Kg) -> Text { "{kg.text().without_trailing_zeros().with_commas()} kg" }

pub fn mark_text(mark: Mark) -> Str {
  if mark == :unknown { "" } else { mark.name }
}

// Returns "" if the lot isn't flagged.
pub fn weight_problems(mill: Mill, id: LotId) -> Text {
  kg = mill.lots[id].kg
  var problems = List<Text>()
  if weights.has_gained(mill, id) {
    problems.push("Weighs {kilograms(kg - mill.received(id))} more than it was made from.")
  }

  if weights.is_overdrawn(mill, id) {
    problems.push("Passed on {kilograms(mill.passed_on(id) - kg)} more than it weighs.")
  }

  problems.join(" ")
}

pub fn summary(mill: Mill, cartons: [LotId]) -> Text {
  shipped = cartons.filter(id => not mill.lots[id].customer.is_empty())
  customers = Set.of(shipped.map(id => unicode.name_key(mill.lots[id].customer)))
  weight = kilograms(weights.total_left_in(mill, cartons))
  total = "{cartons.size.with_noun("carton", "cartons")}, {weight}"
  sent =
    "{shipped.size.with_commas()} shipped to {customers.size.with_noun("customer", "customers")}"
  "{total}: {sent}, {(cartons.size - shipped.size).with_commas()} not shipped."
}

pub fn gap_warning(cartons_in_doubt: Size) -> Text? {
  claim (result is none) == (cartons_in_doubt == 0)

  if cartons_in_doubt == 0 { return none }
  others = cartons_in_doubt.with_noun("other carton", "other cartons")
  "Records are incomplete: {others} can't be ruled out."
}
