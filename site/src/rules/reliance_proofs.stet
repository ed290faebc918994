part of reliance

// The companies from `turn` on have been looked at. The dependents are among them, upstream of the
// target, and include each one that buys from the target or from another dependent.
spec fn are_found_from(
  turn: Int,
  target: CompanyId,
  found: [Dependent],
  settlement: Settlement,
) -> Bool {
  require 0 <= turn <= settlement.companies.size

  done = settlement.companies[turn..]
  (every dependent in found {
    dependent.id != target and is_among(dependent.id, done) and is_among(target, done)
  })
    and every payment in settlement.payments {
      (buyer, seller) = (payment.contract.buyer, payment.contract.seller)
      if is_among(buyer, done) and (seller == target or is_listed(seller, found)) {
        is_listed(buyer, found)
      }
    }
}

// A dependent's route starts along a strand, and goes on by the route of that strand's seller.
spec fn follows_a_strand(
  dependent: Dependent,
  strands: Strands,
  found: [Dependent],
  payments: [Payment],
) -> Bool {
  any payment in payments {
    contract = payment.contract
    contract.buyer == dependent.id
      and strands.has(contract.id)
      and if is_listed(contract.seller, found) {
        any next in found {
          next.id == contract.seller and dependent.through == [next.id] + next.through
        }
      } else {
        dependent.through.is_empty()
      }
  }
}

proof fn route_extends(
  target: CompanyId,
  found: [Dependent],
  dependent: Dependent,
  strands: Strands,
  payments: [Payment],
) {
  require marks_the_way(strands, target, found, payments)
  require every next in found { is_route([next.id] + next.through, target, payments) }
  require follows_a_strand(dependent, strands, found, payments)
  claim is_route([dependent.id] + dependent.through, target, payments)

  prove if not dependent.through.is_empty() {
    is_route(dependent.through, target, payments)
      and buys_from(dependent.id, dependent.through[0], payments)
  }
}

proof fn turn_finds(
  turn: Int,
  target: CompanyId,
  found: [Dependent],
  dependent: Dependent,
  strands: Strands,
  settlement: Settlement,
) {
  require 0 <= turn < settlement.companies.size and dependent.id == settlement.companies[turn].id
  require marks_the_way(strands, target, found, settlement.payments)
  require are_found_from(turn + 1, target, found, settlement)
  require settlement.payments.any(
    it => it.contract.buyer == dependent.id and strands.has(it.contract.id)
  )
  claim dependent.id != target and not is_listed(dependent.id, found)
  claim are_found_from(turn, target, found + [dependent], settlement)

  prove is_among(target, settlement.companies[turn + 1..])
  prove not is_among(dependent.id, settlement.companies[turn + 1..])
}

proof fn nobody_is_missed(target: CompanyId, found: [Dependent], settlement: Settlement) {
  require are_found_from(0, target, found, settlement)
  claim every route: List<CompanyId> {
    if is_route(route, target, settlement.payments) { is_listed(route[0], found) }
  } by {
    route_is_listed(route, 0, target, found, settlement)
  }
}

// The last company on a route is listed, and so is each one before a listed one.
proof fn route_is_listed(
  route: [CompanyId],
  at: Int,
  target: CompanyId,
  found: [Dependent],
  settlement: Settlement,
) {
  require are_found_from(0, target, found, settlement)
  require is_route(route, target, settlement.payments) and 0 <= at < route.size
  claim is_listed(route[at], found)
  decreases route.size - at

  if at + 1 < route.size { route_is_listed(route, at + 1, target, found, settlement) }
}
