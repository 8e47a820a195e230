// The cartons on a lot's list, what became of each, and their order.
import unicode
import ./mill { LotId, Mill, is_carton }
import ./routes { leads_to }
import ./weights

// In the order in which a list has them.
pub type Status = shipped | not_shipped | emptied

// An emptied carton counts as neither shipped nor not shipped, even if it has a customer.
pub fn status_of(mill: Mill, carton: LotId) -> Status {
  if weights.is_emptied(mill, carton) { return :emptied }
  if mill.lots[carton].customer.is_empty() { :not_shipped } else { :shipped }
}

// They're in the order of their status, and each customer's cartons are together.
pub fn cartons_from(mill: Mill, source: LotId) -> List<LotId> {
  require source < mill.lots.size

  // Each carton that the source leads to is listed exactly once, and nothing else is listed.
  claim every id: LotId {
    result.count_of(id) == if is_carton(mill, id) and leads_to(mill, source, id) { 1 } else { 0 }
  }

  var cartons = routes.lots_from(mill, [source]).ids.filter(id => mill.lots[id].stage == :carton)
  cartons.sort_by(id => {
    status = status_of(mill, id)
    customer: Str = if status == :shipped { mill.lots[id].customer } else { "" }
    (Int(status), unicode.name_key(customer), id)
  })

  cartons
}
