// Whether a plan could be approved as it is.
import server/backend { User }
import ../share/units { Meters }
import ./access
import ./cutting
import ./cutting { Segment }
import ./plan { Plan }
import ./rules
import ./state { Roll, State }

// A plan is up to date, or else this is the first reason why not.
pub type Standing =
  | current
  | cloth_changed
  | reopened
  | prices_changed
  | orders_changed
  | overfills(order: Text, left: Meters)

pub fn of(db: State, user: User, plan: Plan, roll: Roll) -> Standing {
  if roll.stage is :inspecting { return :reopened }
  if plan.roll_revision != roll.revision or plan.cloth != roll.cloth { return :cloth_changed }
  if plan.price_revision != db.price_revision { return :prices_changed }
  if plan.order_revision != db.order_revision(roll.fabric) { return :orders_changed }

  // An approved plan's pieces are already among what's filled.
  if roll.stage is :approved(_) { return :current }
  fit(db, user, plan.segments)
}

fn fit(db: State, user: User, segments: [Segment]) -> Standing {
  claim if access.may(user.role, :manage) { succeeds }
  claim if succeeds {
    (result is :current) == rules.fits_orders(db.orders, segments)
  }

  for id, centimeters in cutting.by_order(segments) {
    order = access.named_order(db, user, id)
    if centimeters > order.left().units { return :overfills(order.terms.number, order.left()) }
  }

  :current
}
