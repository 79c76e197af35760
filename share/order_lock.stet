// Once an order has meters filled, all of its terms are *locked* but its price and its meters.

// The form and the server refuse a change to a locked term in the same words. `filled` has its
// unit.
pub fn refusal(number: Str, filled: Str) -> Text {
  "Order {number} has {filled} filled, so only its price and its meters can be changed."
}
