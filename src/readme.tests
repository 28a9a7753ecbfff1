// Follows "A first lift" in README.md, step by step. Change the two together.
import test_tabs { css, open_tab }
import server/scenarios
import ./account { sign_in_by_form }
import ./main { play }
import ./test_harbor { change_date, date }

with scenarios, test_tabs

test "the example in README.md works as it's written, on any day" {
  set_time_limit(2m)
  play(() => {
    today = date(each("2027-01-09", "2027-12-31", "2028-02-29", "2041-07-15"))
    (last_year, next_year) = (today.plus_months(-12) else never, today.plus_months(12) else never)
    change_date("2027-03-01", today.text())
    tab = open_tab("/")
    sign_in_by_form(tab, "admin", "a-password")

    tab.click("Add a mooring")
    tab.type("Name", "A1")
    tab.type("Next lift", next_year.text())
    tab.click("Add")

    tab.click("List parts")
    tab.type("Position", "Riser")
    tab.type("Tag", "C-1")
    tab.type("Thickness when new (mm)", "19")
    tab.type("Discard below (mm)", "14")
    tab.click("Add part")
    tab.click("Done")

    tab.click("Enter readings")
    tab.type("Day of the inspection", last_year.text())
    tab.type("Thickness of C-1", "18")
    tab.click("Save readings")
    expect tab.texts(css(".position .badge")) == ["Can't project yet"]

    tab.click("Enter readings")
    tab.type("Thickness of C-1", "15")
    expect tab.texts(css("output .badge")) == ["Replace: won't last"]
    tab.click("Save readings")

    tab.click("Work list")
    expect tab.texts(css(".visit li strong")) == ["Replace C-1 · Riser"]
    expect tab.texts(css(".supply small")) == ["None in the store"]

    tab.click("A1")
    tab.click("Raise mooring")
    expect tab.count(css(".outstanding li")) == 1 and tab.has_text(css(".outstanding"), "C-1")

    tab.click("Replace Riser")
    tab.type("Tag", "C-2")
    tab.type("Thickness today (mm)", "19")
    tab.click("Fit it")
    expect tab.is_visible("Nothing is outstanding.")

    tab.click("Sign off")
    expect tab.has_text(css(".past-lift"), "Signed off by Admin")
    expect tab.texts(css(".position .badge")) == ["Can't project yet"]
    tab.click("Work list")
    expect tab.is_visible("Nothing to do")
  })
}
