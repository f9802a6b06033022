import test_tabs { css, open_tab }

with test_tabs

test "the rules teach which dice are worth draining" {
  tab = open_tab("/")
  tab.click("How to play")
  for words in ["worth draining", "a 1, 2 or 3 left", "no more faces left than there are turns"] {
    expect tab.has_text(css(".help"), words)
  }
}
