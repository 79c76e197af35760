// A plan as the page shows it, with every figure worked out.
import fields
import ../share/cloth { Cloth }
import ../share/units { Lira, Meters }
import ./account
import ./cutting
import ./cutting { Segment }
import ./plan { Plan, Signature }
import ./standing { Standing }
import ./state { Roll, State }

// The plan that a manager is deciding on. `token` is empty if the roll has none yet.
pub data PlanToken { roll_id: Text, token: Text = "" }

// What they're told if it's no longer the saved one.
pub const changed_elsewhere =
  "A colleague has changed this plan since you saw it. Look at it again."

// Pieces are numbered from 1 along the roll.
pub data Sale {
  number: Int,
  buyer: Text,
  grade: Text,
  order: Text?,
  price: Lira,
  points_allowed: Int,
}

// A piece, or else scrap if it has no sale.
pub data Part { key from: Meters, to: Meters, points: Int, worth: Lira, sale: Sale? }

pub Part is fields.Fields

pub data ShownBid { key buyer_id: Text, buyer: Text, worth: Lira, sold: Meters }

pub ShownBid is fields.Fields

pub data Signed { name: Text, at: Moment }

pub data ShownPlan {
  token: PlanToken,
  standing: Standing,
  cloth: Cloth,
  parts: List<Part>,
  worth: Lira,
  sold: Meters,
  only_buyer_id: Text?,
  worth_uncut: Lira,
  worth_for_everyone: Lira,
  bids: List<ShownBid>,
  made: Signed,
  approved: Signed?,
}

pub fn shown(db: State, roll_id: Str, roll: Roll, plan: Plan, standing: Standing) -> ShownPlan {
  // The cut list, the drawing and the ticket are the saved cutting, and a decision is about that.
  claim result.cloth == plan.cloth and are_shown(plan.cloth, plan.segments, result.parts)
  claim result.token.roll_id == roll_id and result.token.token == plan.token
  claim (result.approved is not none) == (roll.stage is :approved(_))

  // Whoever follows the list loses no cloth, and cuts no piece that's over its limit.
  claim covers(result.parts, plan.cloth.length)
  claim result.parts.sum(part => part.to.units - part.from.units) == plan.cloth.length.units
  claim every part in result.parts {
    if part.sale is some(sale) { part.points <= sale.points_allowed }
  }

  // The figures above the list are its sums.
  claim result.worth.units == result.parts.sum(part => part.worth.units)
  claim result.sold.units
    == result.parts.sum(part => if part.sale is none { 0 } else { part.to.units - part.from.units })

  ShownPlan {
    token: PlanToken { roll_id, token: plan.token },
    standing,
    cloth: plan.cloth,
    parts: parts(plan.cloth, plan.segments),
    worth: Lira.units(cutting.worth(plan.segments)),
    sold: Meters.units(cutting.centimeters_sold(plan.segments)),
    only_buyer_id: plan.only_buyer_id,
    worth_uncut: Lira.units(plan.comparison.uncut),
    worth_for_everyone: Lira.units(plan.comparison.for_everyone),
    bids: plan.comparison.bids.map(bid => ShownBid {
      buyer_id: bid.buyer_id,
      buyer: bid.buyer,
      worth: Lira.units(bid.worth),
      sold: Meters.units(bid.centimeters_sold),
    }),
    made: signed(db, plan.made),
    approved: if roll.stage is :approved(signature) { signed(db, signature) } else { none },
  }
}

fn signed(db: State, signature: Signature) -> Signed {
  Signed { name: account.name_of(db, signature.user_id), at: signature.at }
}

fn parts(cloth: Cloth, segments: [Segment]) -> List<Part> {
  claim are_shown(cloth, segments, result)

  var all = List<Part>(), number = 0
  for segment in segments {
    if segment.offer is not none { number += 1 }
    all.push(Part {
      from: Meters.units(segment.from),
      to: Meters.units(segment.to),
      points: cloth.points_between(segment.from, segment.to),
      worth: Lira.units(segment.worth()),
      sale: segment.offer.map(offer => Sale {
        number,
        buyer: offer.buyer,
        grade: offer.grade.name,
        order: offer.order?.number,
        price: offer.grade.price,
        points_allowed: offer.grade.points_allowed(segment.length()),
      }),
    })
  }

  all
}

// Each part starts at a whole meter, where the one before it ended, and the last ends with the
// roll.
spec fn covers(listed: [Part], length: Meters) -> Bool {
  listed.size > 0
    and listed[0].from == 0
    and listed[listed.size - 1].to == length
    and (every i in 1..listed.size { listed[i].from == listed[i - 1].to })
    and every part in listed { part.from < part.to and part.from.units % 100 == 0 }
}

pub spec fn are_shown(cloth: Cloth, segments: [Segment], listed: [Part]) -> Bool {
  listed.size == segments.size and every i in 0..segments.size {
    is_shown(cloth, segments[i], listed[i], 1 + segments[..i].count(it => it.offer is not none))
  }
}

spec fn is_shown(cloth: Cloth, segment: Segment, part: Part, number: Int) -> Bool {
  part.from.units == segment.from
    and part.to.units == segment.to
    and part.points == cloth.points_between(segment.from, segment.to)
    and part.worth.units == segment.worth()
    and match (segment.offer, part.sale) {
      (some(offer), some(sale)) => sale.number == number
        and sale.buyer == offer.buyer
        and sale.grade == offer.grade.name
        and sale.order == offer.order?.number
        and sale.price == offer.grade.price
        and sale.points_allowed == offer.grade.points_allowed(segment.to - segment.from)
      (none, none) => true
      else => false
    }
}
