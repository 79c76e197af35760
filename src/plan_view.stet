// A plan as the page shows it, with every figure worked out.
import fields
import ../share/cloth { Cloth }
import ../share/units { Lira, Meters }
import ./account
import ./cutting
import ./cutting { Segment }
import ./plan { Plan, Signature }
import ./state { Roll, Standing, State }

// The plan that a manager is deciding on.
pub data PlanToken { roll_id: Text, token: Text }

// Pieces are numbered from 1 along the roll.
pub data Sale { number: Int, buyer: Text, grade: Text, price: Lira, points_allowed: Int }

// A piece, or else scrap if it has no sale.
pub data Part { key from: Meters, to: Meters, points: Int, worth: Lira, sale: Sale? }

pub Part is fields.Fields

pub data ShownBid { key buyer_id: Text, buyer: Text, worth: Lira, sold: Meters }

pub ShownBid is fields.Fields

pub data Signed { name: Text, at: Moment }

pub data ShownPlan {
  token: PlanToken,
  standing: Standing,
  cloth: Cloth,
  parts: List<Part>,
  worth: Lira,
  sold: Meters,
  only_buyer_id: Text?,
  worth_uncut: Lira,
  worth_for_everyone: Lira,
  bids: List<ShownBid>,
  made: Signed,
  approved: Signed?,
}

pub fn shown(db: State, roll_id: Str, roll: Roll, plan: Plan) -> ShownPlan {
  ShownPlan {
    token: PlanToken { roll_id, token: plan.token },
    standing: state.standing(plan, roll, db.price_revision),
    cloth: plan.cloth,
    parts: parts(plan.cloth, plan.segments),
    worth: Lira.units(cutting.worth(plan.segments)),
    sold: Meters.units(cutting.centimeters_sold(plan.segments)),
    only_buyer_id: plan.only_buyer_id,
    worth_uncut: Lira.units(plan.comparison.uncut),
    worth_for_everyone: Lira.units(plan.comparison.for_everyone),
    bids: plan.comparison.bids.map(bid => ShownBid {
      buyer_id: bid.buyer_id,
      buyer: bid.buyer,
      worth: Lira.units(bid.worth),
      sold: Meters.units(bid.centimeters_sold),
    }),
    made: signed(db, plan.made),
    approved: if roll.stage is :approved(signature) { signed(db, signature) } else { none },
  }
}

fn signed(db: State, signature: Signature) -> Signed {
  Signed { name: account.name_of(db, signature.user_id), at: signature.at }
}

fn parts(cloth: Cloth, segments: [Segment]) -> List<Part> {
  var all = List<Part>(), number = 0
  for segment in segments {
    if segment.offer is not none { number += 1 }
    all.push(Part {
      from: Meters.units(segment.from),
      to: Meters.units(segment.to),
      points: cloth.points_between(segment.from, segment.to),
      worth: Lira.units(segment.worth()),
      sale: segment.offer.map(offer => Sale {
        number,
        buyer: offer.buyer,
        grade: offer.grade.name,
        price: offer.grade.price,
        points_allowed: offer.grade.points_allowed(segment.length()),
      }),
    })
  }

  all
}
