import test_tabs { css, open_tab }
import ./page_helpers { faces_left, roll }

with test_tabs

test "Monday starts with toast, and the chances are those of ordinary dice" {
  tab = open_tab("/")
  expect tab.texts(css(".errand .title"))
    == ["See the dentist", "Job interview", "Make toast", "Lose at chess"]

  // Of 216 throws, 181 reach 8, 56 reach 13, all reach 3, and 10 stay under 6.
  expect tab.texts(css(".chance")) == ["84%", "26%", "100%", "5%"]
  expect tab.texts(css(".errand .tag")) == ["5 turns left", "7 turns left"]
  expect tab.texts(css("#errand-interview .terms"))
    == ["Roll 13 or more. Cloud −18, or +10 if it flops."]
  expect tab.texts(css("#roll")) == ["Roll: Make toast"]
}

test "the chances follow the dice in the hand" {
  tab = open_tab("/")
  tab.click(css("#die-pear"))
  expect tab.texts(css(".chance")) == ["42%", "0%", "97%", "28%"]
  expect tab.texts(css(".all-three")) == ["all 3: 84%", "all 3: 26%"]
  expect tab.texts(css(".forecast")) == ["97%: 3 or more in 35 of 36 throws"]
}

test "a roll needs an errand and a die" {
  tab = open_tab("/")
  roll(tab)
  expect tab.is_disabled("Pick an errand")
  tab.click(css("#errand-chess"))
  for die in ["#die-cherry", "#die-pear", "#die-plum"] { tab.click(css(die)) }
  expect tab.is_disabled("Pick at least one die")
  expect tab.texts(css(".chance")) == ["–", "–", "–", "–"]
}

test "a die loses a face with each roll and refills on the sixth, while the others keep theirs" {
  tab = open_tab("/")
  for die in ["#die-pear", "#die-plum"] { tab.click(css(die)) }
  for expected in [5, 4, 3, 2, 1, 6] {
    tab.click(css(".errand:last-child"))
    roll(tab)
    expect faces_left(tab, :cherry).size == expected and faces_left(tab, :pear).size == 6
  }
}
