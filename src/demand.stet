// What a roll of one fabric can be sold as: the free grades, and the open orders.
import server/backend { User }
import ../share/grade { Grade }
import ./access
import ./cutting { Left, Offer, OrderName }
import ./order { Order }
import ./rules
import ./state { Buyer, State }

pub data Demand { offers: List<Offer>, left: Left }

// Orders come before free sales, and the oldest first, since that's how the planner breaks a tie.
pub fn for_fabric(db: State, user: User, fabric: Str) -> Demand {
  claim if succeeds {
    every offer: Offer {
      result.offers.has(offer) == rules.is_on_offer_spec(db.buyers, db.orders, fabric, offer)
    }
  }

  claim if succeeds { result.is_counted(db) }

  Demand { offers, left } = from_orders(db, user, fabric)
  Demand { offers: offers + free_offers(db, user), left }
}

spec fn Demand.is_counted(self, db: State) -> Bool {
  every offer in @offers {
    if offer.order is some(name) { @left.get(name.id) == rules.left_of(db.orders, name.id) }
  }
}

fn from_orders(db: State, user: User, fabric: Str) -> Demand {
  claim if succeeds { result.is_counted(db) }
  claim if succeeds {
    every offer: Offer {
      result.offers.has(offer)
        == (offer.order is not none and rules.is_on_offer_spec(db.buyers, db.orders, fabric, offer))
    }
  }

  ids = access.open_order_ids(db, user, fabric)
  var demand = Demand { offers: [], left: Map() }
  for done, id in ids {
    invariant demand.is_counted(db)
    invariant every offer: Offer {
      demand.offers.has(offer)
        == (offer.order is some(name)
          and ids[..done].has(name.id)
          and rules.is_on_offer_spec(db.buyers, db.orders, fabric, offer))
    }

    order = access.order(db, user, id)
    demand.offers.push(
      offer_for(id, order, access.buyer(db, user, order.terms.buyer_id)) else continue
    )
    demand.left[id] = order.left().units
  }

  demand
}

fn offer_for(id: Str, order: Order, buyer: Buyer) -> Offer? {
  if buyer.is_paused { return none }
  grade = buyer.grade(order.terms.grade_id) else panic("an open order's grade isn't deleted")
  Offer {
    buyer_id: order.terms.buyer_id,
    buyer: buyer.name,
    grade: Grade { ..grade, price: order.terms.price },
    order: OrderName { id, number: order.terms.number },
  }
}

fn free_offers(db: State, user: User) -> List<Offer> {
  claim if succeeds {
    every offer in result {
      offer.order is none and rules.is_on_offer_spec(db.buyers, db.orders, "", offer)
    }
  }

  claim if succeeds {
    every offer: Offer {
      if offer.order is none and rules.is_on_offer_spec(db.buyers, db.orders, "", offer) {
        result.has(offer)
      }
    }
  }

  offers_from(access.buyers(db, user))
}

fn offers_from(buyers: [(Text, Buyer)]) -> List<Offer> {
  claim every offer: Offer {
    result.has(offer) == any (id, buyer) in buyers {
      id == offer.buyer_id
        and not buyer.is_paused
        and buyer.name == offer.buyer
        and buyer.grades.has(offer.grade)
        and not offer.grade.is_on_order_only
        and offer.order is none
    }
  }

  buyers.filter(((_, buyer)) => not buyer.is_paused).flat_map(((buyer_id, buyer)) => {
    buyer.grades
      .filter(it => not it.is_on_order_only)
      .map(grade => Offer { buyer_id, buyer: buyer.name, grade })
  })
}
