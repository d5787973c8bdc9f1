import test_tabs { css, open_tab }
import ./views/page_helpers { click_clause, edit_clause, in_lane, open_marked }

with test_tabs

test "a clause that's pointed at or open lights up its own marks" {
  tab = open_tab("/")
  expect tab.count(css(".lit")) == 0
  tab.hover(css(".clause .tag", text: "N2"))
  expect tab.count(css(".lit")) == 3 and tab.count(css(".lit .is-ask_for_card")) == 3
  click_clause(tab, "R1")
  tab.hover(css("h1"))
  expect tab.count(in_lane("Maya", ".lit")) == 3 and tab.count(in_lane("Nell", ".lit")) == 1
}

test "an open clause lights only the draft's marks" {
  tab = open_marked()
  edit_clause(tab, "R1", "Days to wait", "2")
  expect tab.count(in_lane("Viktor", ".lit")) == 3 and tab.count(css(".as-in-force .lit")) == 0
}
