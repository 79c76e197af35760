// A saved plan for one roll.
import server/backend { Tx }
import ../share/cloth { Cloth }
import ./cutting
import ./cutting { Left, Offer, Segment }
import ./planner

// What the roll would bring in, in kuruş, if it were cut for just one buyer.
pub data Bid { buyer_id: Text, buyer: Text, worth: Int, centimeters_sold: Int }

// What a plan is compared with: the roll sold in one piece, cut for all the buyers, and cut for
// each of them alone.
pub data Comparison { uncut: Int, for_everyone: Int, bids: List<Bid> }

pub data Signature { user_id: Text, at: Moment }

// The three revisions and `cloth` are as they were when the plan was made. A decision names the
// plan's `token`, which is replaced whenever an earlier decision should stop counting.
pub data Plan {
  token: Text,
  roll_revision: Int,
  price_revision: Int,
  order_revision: Int = 0,
  cloth: Cloth,
  only_buyer_id: Text?,
  segments: List<Segment>,
  comparison: Comparison,
  made: Signature,
} where cutting.is_sound(cloth, segments)

// The store promises that its ids go up, but not in a claim, so the proofs need this check.
pub fn next_token(edit tx: Tx, last: Str) -> Text {
  claim result > last

  token = tx.new_id()
  if token <= last { panic("a new id sorts after every earlier one") }
  token
}

pub fn offers_of(buyer_id: Str, offers: [Offer]) -> List<Offer> {
  offers.filter(offer => offer.buyer_id == buyer_id)
}

// `bidders` has each buyer's id and name, and `best` is the cutting for all of `offers`. The
// highest bid comes first.
pub fn compare(
  cloth: Cloth,
  bidders: [(Text, Text)],
  offers: [Offer],
  left: Left,
  best: [Segment],
) -> Comparison {
  var bids = List<Bid>()
  for (buyer_id, buyer) in bidders {
    alone = planner.best_cutting(cloth, offers_of(buyer_id, offers), left)
    bids.push(Bid {
      buyer_id,
      buyer,
      worth: cutting.worth(alone),
      centimeters_sold: cutting.centimeters_sold(alone),
    })
  }

  bids.sort_by(bid => -bid.worth)
  Comparison {
    uncut: planner.worth_uncut(cloth, offers, left),
    for_everyone: cutting.worth(best),
    bids,
  }
}
