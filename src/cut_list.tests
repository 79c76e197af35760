// The cut list and the ticket show whom each piece is for, whole, at any width.
import test_tabs { BrowserTab, css }
import server/scenarios
import ./main { play }
import ./mill { open_desk }

with scenarios, test_tabs

// Nothing in the list spills out of its cell, is cut off or has to be scrolled to.
fn expect_whole(tab: BrowserTab, pieces: [Text]) {
  expect tab.texts(css(".piece-name")) == pieces
  expect not tab.overflows_horizontally(css("html, .cut-list :is(div, td, .piece-name)"))
}

test "two orders whose numbers differ only at their ends can be told apart" {
  set_time_limit(120s)
  stem = each("SIP202700012", "SIP202700012".pad_end(39, '0'))
  play(() => {
    desk = open_desk()
    _ = (desk.add_order("{stem}3", 10, 130), desk.add_order("{stem}4", 2_000))
    roll = desk.roll("R-1", 100)
    expect roll.cuts() == "0.00-10.00 {stem}3, 10.00-100.00 {stem}4 = 12100.00"
    tab = desk.murat.open_tab("/rolls/{roll.roll_id}")
    for width in [390, 780, 820, 940, 1_280] {
      tab.resize(width, 1_000)
      expect_whole(tab, ["1 Order {stem}3 · Ege · First", "2 Order {stem}4 · Ege · First"])
    }
  })
}
