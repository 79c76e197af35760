// What a roll of one fabric can be sold as: the free grades, and the open orders.
import server/backend { User }
import ../share/grade { Grade }
import ./access
import ./cutting { Left, Offer, OrderName }
import ./order { Order }
import ./rules
import ./state { Buyer, State }

pub data Demand { offers: List<Offer>, left: Left }

// Orders come before free sales, and the oldest first, since that's how the planner breaks a tie.
pub fn for_fabric(db: State, user: User, fabric: Str) -> Demand {
  claim if succeeds {
    every offer in result.offers { rules.is_on_offer(db, fabric, offer) }
  }

  claim if succeeds {
    every offer: Offer {
      if rules.is_on_offer(db, fabric, offer) { result.offers.has(offer) }
    }
  }

  claim if succeeds {
    every offer in result.offers {
      if offer.order is some(name) { result.left.get(name.id) == rules.left_of(db, name.id) }
    }
  }

  var offers = List<Offer>(), left = Map<Text, Int>()
  for id in access.open_order_ids(db, user, fabric) {
    order = access.order(db, user, id)
    offers.push(offer_for(id, order, access.buyer(db, user, order.terms.buyer_id)) else continue)
    left[id] = order.left().units
  }

  Demand { offers: offers + free_offers(access.buyers(db, user)), left }
}

fn offer_for(id: Str, order: Order, buyer: Buyer) -> Offer? {
  if buyer.is_paused { return none }
  grade = buyer.grade(order.terms.grade_id) else panic("an open order's grade isn't deleted")
  Offer {
    buyer_id: order.terms.buyer_id,
    buyer: buyer.name,
    grade: Grade { ..grade, price: order.terms.price },
    order: OrderName { id, number: order.terms.number },
  }
}

fn free_offers(buyers: [(Text, Buyer)]) -> List<Offer> {
  claim every offer: Offer {
    result.has(offer) == any (id, buyer) in buyers {
      id == offer.buyer_id
        and not buyer.is_paused
        and buyer.name == offer.buyer
        and buyer.grades.has(offer.grade)
        and not offer.grade.is_on_order_only
        and offer.order is none
    }
  }

  buyers.filter(((_, buyer)) => not buyer.is_paused).flat_map(((buyer_id, buyer)) => {
    buyer.grades
      .filter(it => not it.is_on_order_only)
      .map(grade => Offer { buyer_id, buyer: buyer.name, grade })
  })
}
