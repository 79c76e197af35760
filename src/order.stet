// A buyer's order for so many meters of one fabric, as it's saved.
import server/private_rows { Private }
import server/store
import ../share/grade { Price }
import ../share/names { key_of_fabric, name_key }
import ../share/units { Length, Meters }

pub type OrderNumber = Text where not it.is_blank(), "Enter a number."

pub type OrderFabric = Text
  where not it.is_blank() and it.char_count() <= 80, "Enter a fabric of up to 80 characters."

pub type Wanted = Meters where 0 < it <= 1_000_000, "Enter a length above 0 and up to 1,000,000 m."

// What a manager enters. `price` is for one meter.
pub data OrderTerms {
  number: OrderNumber,
  buyer_id: Text,
  grade_id: Int,
  fabric: OrderFabric,
  price: Price,
  wanted: Wanted,
}

pub data Names { buyer: Text, grade: Text }

// A closed order may outlast its buyer and its grade, so it keeps their names.
pub data Order { terms: OrderTerms, filled: Meters = 0, closed_as: Names? = none }
  where 0 <= filled <= terms.wanted

pub fn Order.is_open(self) -> Bool { @closed_as is none }

pub fn Order.left(self) -> Meters { @terms.wanted - @filled }

// What one approved roll gives to an order.
pub data Fill { order_id: Text, length: Length }

pub type Fills = store.Table<(Text, Text), Private<Fill>>
pub type Orders = store.Table<Text, Private<Order>, store.InMemory, OrderIndexes>

// A number can be of any length, but an index's key can't, so it's found by how it begins.
pub fn number_prefix(number: Str) -> Text { name_key(number).first_bytes(1_000) }

// `stage` is 0 for a closed order, and 1 for an open one. A grade's key begins with its buyer's id.
pub data OrderIndexes {
  number: store.Index<Text>,
  stage: store.Index<Int>,
  open_for_fabric: store.Index<Text>,
  open_for_grade: store.Index<(Text, Int)>,
}

pub OrderIndexes is store.Indexes<Text, Private<Order>> {
  fn add_keys(edit self, _id: Text, stored: Private<Order>) {
    order = stored.read_for_index(@number)
    @number.add(number_prefix(order.terms.number))
    @stage.add(if order.is_open() { 1 } else { 0 })
    if not order.is_open() { return }
    if key_of_fabric(order.terms.fabric) is some(key) { @open_for_fabric.add(key) }
    @open_for_grade.add((order.terms.buyer_id, order.terms.grade_id))
  }
}
