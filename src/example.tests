// The example in README.md, step by step. Change the two together.
import test_tabs { css, open_tab, role }
import server/scenarios
import ./account { sign_in_by_form }
import ./main { play }

test "an admin follows README.md from a new server to an approved plan" with scenarios, test_tabs {
  play(() => {
    tab = open_tab("/")
    sign_in_by_form(tab, "admin", "a-password")

    tab.click("Buyers")
    tab.click("New buyer")
    tab.type("Buyer's name", "Ege")
    tab.type("Grade", "First")
    tab.type("Minimum length (m)", "10")
    tab.type("Most points per meter", "0.1")
    tab.type("Price per meter (₺)", "100")
    tab.click("Add buyer")

    tab.click("Rolls")
    tab.click("New roll")
    tab.type("Roll number", "R-1")
    tab.type("Fabric", "Poplin")
    tab.type("Length (m)", "30")
    tab.click("Add roll")

    tab.type("Starts at (m)", "14.50")
    tab.type(role(:field, "Kind"), "Hole")
    tab.click("4 points")
    tab.click("Record defect")
    tab.click("Finish inspection")

    tab.click("Cutting plan")
    tab.click("Find the best cuts")
    expect tab.texts(css(".cut-list tbody tr")) == [
      "1 Ege · First 0.00 – 14.00 m 14.00 m 0 of 1 allowed ₺100.00 ₺1,400.00",
      "Scrap 14.00 – 15.00 m 1.00 m 4 – –",
      "2 Ege · First 15.00 – 30.00 m 15.00 m 0 of 1 allowed ₺100.00 ₺1,500.00",
    ]
    expect tab.is_visible("₺2,900.00") and tab.is_visible("No buyer would take it uncut")

    tab.click("Approve plan")
    expect tab.has_text(css(".decision"), "Approved by Admin")
    expect tab.is_visible("Print cutting ticket")
  })
}
