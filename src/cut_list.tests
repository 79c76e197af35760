// The cut list and the ticket show whom each piece is for, whole, at any width.
import test_tabs { BrowserTab, css }
import server/scenarios
import ../share/grade { Grade }
import ./buyers { Terms }
import ./main { play }
import ./mill { add_buyer, ege_on_order, open_mill_for_orders }
import ./order { OrderTerms }
import ./orders

with scenarios, test_tabs

// Nothing in the list spills out of its cell, is cut off or has to be scrolled to.
fn expect_whole(tab: BrowserTab, pieces: [Text]) {
  expect tab.texts(css(".piece-name")) == pieces
  expect not tab.overflows_horizontally(css("html, .cut-list :is(div, td, .piece-name)"))
  cells = tab.bounding_boxes(css("td:has(.piece-name)"))
  for i, name in tab.bounding_boxes(css(".piece-name")) {
    expect cells[i].y <= name.y and name.y + name.height <= cells[i].y + cells[i].height
  }
}

test "two orders whose numbers differ only at their ends can be told apart" {
  set_time_limit(120s)
  stem = each("SIP202700012", "SIP202700012".pad_end(39, '0'))
  play(() => {
    mill = open_mill_for_orders()
    _ = (mill.add_order("{stem}3", 10, 130), mill.add_order("{stem}4", 2_000))
    roll = mill.planned_roll("R-1", 100)
    expect roll.cuts() == "0.00-10.00 {stem}3, 10.00-100.00 {stem}4 = 12100.00"
    tab = mill.murat.open_tab("/rolls/{roll.id}")
    for width in [390, 780, 820, 940, 1_280] {
      tab.resize(width, 1_000)
      expect_whole(tab, ["1 Order {stem}3 · Ege · First", "2 Order {stem}4 · Ege · First"])
    }
  })
}

// A buyer's name and a grade's have these limits. An order's number has none.
type NumberSize = Int where 1 <= it <= 300
type BuyerSize = Int where 1 <= it <= 60
type GradeSize = Int where 1 <= it <= 40
type Width = Int where 390 <= it <= 1_600

// The widths of A5 and A4, inside their margins.
const paper_widths = [480, 718]

// The names are of the widest letters, with nowhere to break a line, beside the largest figures.
fn expect_names_whole(
  number_size: Size,
  buyer_size: BuyerSize,
  grade_size: GradeSize,
  widths: [Width],
) {
  (number, buyer, grade) = ("W".repeat(number_size), "M".repeat(buyer_size), "W".repeat(grade_size))
  mill = open_mill_for_orders()
  buyer_id = add_buyer(mill.murat, Terms {
    name: buyer,
    grades: [Grade { ..ege_on_order.grades[0], name: grade }],
  })

  _ = mill.murat.send(Server.orders.add(OrderTerms {
    ..mill.terms(number, 1_000, 1_000_000),
    buyer_id,
  }))

  tab = mill.murat.open_tab("/rolls/{mill.planned_roll("R-1", 1_000).id}")
  pieces = ["1 Order {number} · {buyer} · {grade}"]
  for width in widths {
    tab.resize(width, 1_000)
    expect_whole(tab, pieces)
  }

  tab.set_printing(true)
  for width in paper_widths {
    tab.resize(width, 1_000)
    expect_whole(tab, pieces)
  }
}

test "any number, buyer and grade are whole, at any width and on paper" (
  number: NumberSize,
  buyer: BuyerSize,
  grade: GradeSize,
  widths: [Width; 3],
) {
  set_time_limit(120s)
  play(() => expect_names_whole(number, buyer, grade, widths))
}

test "the longest names and a very long number are whole" {
  set_time_limit(120s)
  play(() => expect_names_whole(2_000, 60, 40, [390, 768, 769, 940, 1_120, 1_121]))
}
