// What a hint says on the page.
import test_tabs { css }
import ./helpers { drained_dice, fives_and_sixes, sour_dice, uneven_dice, week_after }
import ./page_helpers { hint_text, open_hinted, open_save, picks }

with test_tabs

test "a hint to try an errand says whether it's due or ready" {
  expect hint_text(open_hinted(fives_and_sixes()))
    == "“See the dentist” is due on this turn, so try it with all three dice."
  expect hint_text(open_hinted(drained_dice()))
    == "“Job interview” is ready, since draining won't help, so try it with all three dice."
}

test "a hint to drain names the dice, and any that can't refill in time" {
  expect hint_text(open_hinted(sour_dice()))
    == "Drain all three dice on “Water the fern”, to use up low faces before “Build a bookcase”."
  expect hint_text(open_hinted(uneven_dice()))
    == "Drain Cherry and Plum on “Water the fern”, to use up low faces before "
      + "“Job interview” (Pear can't refill in time)."
}

test "a hint to drain one die names both of those that can't refill in time" {
  tab = open_save(
    `{"week":1,"moves":[{"errand":"dentist","throw":{"cherry":6}},`
      + `{"errand":"toast","throw":{"cherry":5}}]}`
  )
  tab.click("Hint")
  expect picks(tab) == ["Lose at chess", "Cherry"]
  expect hint_text(tab)
    == "Drain Cherry on “Lose at chess”, to use up low faces before "
      + "“Job interview” (Pear and Plum can't refill in time)."
}

test "with nothing to drain, a hint says why it picks one die and the better pastime" {
  tab = open_hinted(week_after([(:dentist, 1, 1, 1), (:interview, 2, 2, 2), (:toast, 3, 3, 3)]))
  expect picks(tab) == ["Lose at chess", "Cherry"]
  expect tab.texts(css(".errand .title")) == ["Try the crossword", "Lose at chess"]
  expect tab.texts(css(".chance")) == ["33%", "67%"]
  expect hint_text(tab)
    == "No die is worth draining for “Build a bookcase”, so spend the turn on "
      + "“Lose at chess” with Cherry, as no die averages lower."
}
