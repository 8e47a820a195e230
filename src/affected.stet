// The cartons on a lot's list, and their order.
import unicode
import ./mill { LotId, Mill, is_carton }
import ./routes { leads_to }
import ./weights

// Each customer's cartons are together, then come those that haven't been shipped, and then those
// that were emptied.
pub fn cartons_from(mill: Mill, source: LotId) -> List<LotId> {
  require source < mill.lots.size

  // Each carton that the source leads to is listed exactly once, and nothing else is listed.
  claim every id: LotId {
    result.count_of(id) == if is_carton(mill, id) and leads_to(mill, source, id) { 1 } else { 0 }
  }

  var cartons = routes.lots_from(mill, [source]).ids.filter(id => mill.lots[id].stage == :carton)
  cartons.sort_by(id => {
    is_emptied = weights.is_emptied(mill, id)
    customer: Str = if is_emptied { "" } else { mill.lots[id].customer }
    (is_emptied, customer.is_empty(), unicode.name_key(customer), id)
  })

  cartons
}
