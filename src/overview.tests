import test_tabs { BrowserTab, css, role, wait }
import server/scenarios
import ../share/cloth { Points }
import ./disguises { Disguise }
import ./main { play }
import ./mill { Mill, add_roll, hole, inspector, open_mill, record }
import ./rolls { Tag }

with scenarios, test_tabs

// R-1 is approved, R-2 has a plan, R-3 had one before a new defect, R-4 has none, and R-10 is still
// being inspected.
fn busy_mill() -> Mill {
  mill = open_mill()
  approved = mill.flawed_roll()
  approved.make_plan()
  approved.approve()
  _ = mill.planned_roll("R-2", 20)
  record(mill.elif, mill.planned_roll("R-3", 30).id, [hole(15, 3)])
  _ = mill.inspected_roll("R-4", 15.25)
  _ = add_roll(mill.elif, "R-10", 60)
  mill
}

fn numbers(tab: BrowserTab) -> List<Text> { tab.texts(css("tbody a")) }

fn search_for(tab: BrowserTab, typed: Str) {
  tab.type(css("[type=search]"), typed)
  wait(1s)
}

test "a manager sees where each roll has got to, and what it's worth" {
  play(() => {
    tab = busy_mill().murat.open_tab("/")
    expect tab.texts(css(".stats > div")) == [
      "Being inspected 1 60.00 m",
      "To plan 2 45.25 m",
      "To approve 1 20.00 m",
      "Approved 1 40.50 m",
    ]
    expect tab.texts(css("tbody tr")) == [
      "R-10 Poplin 60.00 m 0 Being inspected – now",
      "R-4 Poplin 15.25 m 0 To plan – now",
      "R-3 Poplin 30.00 m 3 To plan – now",
      "R-2 Poplin 20.00 m 0 To approve ₺2,000.00 now",
      "R-1 Poplin 40.50 m 14 Approved ₺3,220.00 now",
    ]
    expect (tab.attribute(css(".thumbnail .score-3"), "style") else "").contains("left: 50%")
  })
}

test "where two marks overlap in a roll's picture, the higher score is on top" {
  set_time_limit(120s)
  (scores, is_reversed) = (each((Points(4), Points(3)), (Points(3), Points(4))), each(false, true))
  play(() => {
    elif = inspector()
    holes = [hole(3.2, scores.0), hole(4, scores.1)]
    record(
      elif,
      add_roll(elif, "R-1", 186.4),
      if is_reversed { holes.reversed() } else { holes[..] },
    )
    tab = elif.open_tab("/")
    marks = tab.bounding_boxes(css(".thumbnail > span"))

    // The later of two is painted over the earlier.
    expect marks[0].overlaps(marks[1]) and tab.count(css(".thumbnail > .score-3 + .score-4")) == 1
  })
}

test "an inspector sees the same rolls, with no values" {
  play(() => {
    mill = busy_mill()
    tab = mill.elif.open_tab("/")
    expect tab.texts(css(".stats > div"))
      == ["Being inspected 1 60.00 m", "With a manager 3 65.25 m", "Approved 1 40.50 m"]
    expect not tab.is_visible("Value")
    expect mill.elif.send(Server.overview.list(Query {})).page.rows.all(roll => roll.worth is none)
  })
}

test "the rolls can be filtered, searched and sorted" {
  play(() => {
    tab = busy_mill().murat.open_tab("/")
    tab.click(role(:link, "To plan"))
    expect numbers(tab) == ["R-4", "R-3"]
    tab.visit("/?search=poplin+r-1")
    expect numbers(tab) == ["R-10", "R-1"]
    tab.visit("/?sort=number")
    expect numbers(tab) == ["R-1", "R-2", "R-3", "R-4", "R-10"]
    tab.visit("/?sort=-length")
    expect numbers(tab) == ["R-10", "R-1", "R-3", "R-2", "R-4"]
  })
}

test "a search ignores case and accents" {
  play(() => {
    elif = inspector()
    _ = (add_roll(elif, "IŞIK-1", 10), add_roll(elif, "R-2", 10))
    found = elif.send(Server.overview.list(Query { search: each("ışık", "ISIK", "İşik POPLİN") }))
    expect found.page.rows.map(roll => copy roll.number) == ["IŞIK-1"]
  })
}

test "an invisible character hides no roll from the search" {
  play(() => {
    elif = inspector()
    _ = add_roll(elif, "R-\u{200b}77", 50, "Cotton  twill")
    _ = (add_roll(elif, "R-78", 50, "Cotton twill"), add_roll(elif, "R-79", 50))
    tab = elif.open_tab("/")
    search_for(tab, "R-77")
    expect numbers(tab) == ["R-\u{200b}77"]
    for typed in ["R-78", "R-78\u{200b}", "\u{feff}R-78"] {
      search_for(tab, typed)
      expect numbers(tab) == ["R-78"]
    }
  })
}

test "whatever is refused as a roll's number finds just that roll, and so does its fabric" (
  saved: Disguise,
  typed: Disguise,
) {
  set_time_limit(120s)
  play(() => {
    elif = inspector()
    (number, fabric) = (saved.of("Sip r-77"), saved.of("Fine twill"))
    _ = (add_roll(elif, number, 50, fabric), add_roll(elif, "Sip r-78", 50, "Fine poplin"))
    expect add_roll(elif, typed.of("Sip r-77"), 50) fails e and e.field == "number"
    for search in [typed.of("Sip r-77"), typed.of("Fine twill")] {
      found = elif.send(Server.overview.list(Query { search })).page.rows
      expect found.map(roll => (copy roll.number, copy roll.fabric)) == [(number, fabric)]
    }
  })
}

test "the longest number and fabric can be searched for whole" {
  play(() => {
    (elif, number, fabric) = (inspector(), "🧵".repeat(30), "🧶".repeat(80))
    _ = elif.send(Server.rolls.add(Tag { number, fabric, length: 10 }))
    expect elif.send(Server.overview.list(Query { search: "{number} {fabric}" })).page.total == 1
  })
}

test "rolls are sorted by their points, and not by how many defects they have" {
  play(() => {
    elif = inspector()
    record(elif, add_roll(elif, "R-1", 10), [hole(1, 4)])
    record(elif, add_roll(elif, "R-2", 10), [hole(1, 1), hole(2, 1)])
    expect numbers(elif.open_tab("/?sort=-points")) == ["R-1", "R-2"]
  })
}

test "the second page starts where the first one ends" {
  play(() => {
    elif = inspector()
    for number in 1..=27 { _ = add_roll(elif, "R-{number}", 10) }
    expect numbers(elif.open_tab("/?page=2")) == ["R-2", "R-1"]
  })
}
