import test_tabs { css, open_tab }
import ./helpers { uneven_dice }
import ./page_helpers { faces_left, open_week, sulk }

with test_tabs

test "a die loses a face with each roll and refills on the sixth, while the others keep theirs" {
  tab = open_tab("/")
  for die in ["#die-pear", "#die-plum"] { tab.click(css(die)) }
  for expected in [5, 4, 3, 2, 1, 6] {
    sulk(tab)
    expect faces_left(tab, :cherry).size == expected and faces_left(tab, :pear).size == 6
  }

  expect tab.texts(css(".die .tag")) == ["Refilled!", "Full", "Full"]
}

test "a die's tag only says how it tastes, since a sweet one may be worth draining" {
  tab = open_week(uneven_dice())
  expect faces_left(tab, :cherry) == [3, 4, 6]
  expect tab.texts(css(".die .tag")) == ["Sweet", "So-so", "Sour"]
}
