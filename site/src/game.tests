import test_tabs { css, wait }
import ./helpers { tuesday_morning }
import ./page_helpers { faces_left, open_week }

with test_tabs

test "the dice only show remaining faces as they tumble, and land on what's recorded" {
  tab = open_week(tuesday_morning())
  tab.click(css("#errand-dentist"))
  tab.click(css("#roll"))
  var landed = ""
  for _ in 0..8 {
    landed = tab.attribute(css(".tumble [data-die=pear] .face"), "aria-label") else ""
    expect landed is "1" | "2" | "6"
    expect faces_left(tab, :pear) == [1, 2, 6] and tab.count(css(".drawn")) == 4
    wait(100ms)
  }

  wait(200ms)
  expect tab.attribute(css("#stage [data-die=pear] .face"), "aria-label") == landed
  expect tab.count(css(".drawn")) == 5
}
