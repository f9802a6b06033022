import test_tabs { css, open_tab }

with test_tabs

test "each face is drawn with its own number of pips" {
  tab = open_tab("/")
  for face in 1..=6 {
    expect tab.count(css("#die-pear [aria-label='{face}'] circle")) == face
  }
}
