# Reviews

## 2027-01-09, of commit 74070fb

Two small bugs, both with links. None was found in the dice, the chances, the planner or the hints.

### What was tried

All of it was on the built site, in Chromium, with real storage and real time.

- Six whole weeks of random play, with week numbers of 1 to 19 digits. Every chance, drained chance,
  warning, hint and cloud, and the ending's list, agreed with a separate model in exact fractions.
- Twenty addresses, with odd escapes, 30,000 leading zeros and numbers round 2^63, each followed by a
  roll and a reload. The first screen at 390 by 800, for links to weeks 1 to 160 and some larger ones.
- Back and Forward past a link, answered or not. Keys while a dialog is open, and a double click where
  "Tear it out" appears. Two tabs that follow a link in mid-roll, end a week and both start the next.
- About twenty damaged saves, damage twice over, and storage that's cleared, full, or full and then freed.

### Bugs, worst first

**1. A link fails if its address has a user name and password, and then stays in the address.**
- Input: serve the site behind HTTP basic authentication, as one might for a preview. With no save, open
  `http://guest:rain@HOST/?week=7`. Roll once, and reload.
- Right: week 7 opens with no message, and the reload goes on with it. README.md says that a followed
  link's query is taken out, so that "a reload goes on with the saved week, and doesn't ask again".
- Seen: week 7 opens with "Something went wrong.", and `?week=7` stays. The reload asks to tear out the
  diary. With week 8 saved and no turn played, a reload goes back to week 7 without asking.
  `?week=seven` also says "Something went wrong.", and never that the link is broken. The same address
  with no query works. A postcard's own link has no password, so few players will meet this.

**2. After a link to some long week numbers, a phone's first screen has no whole errand.**
- Input: with no save, at 390 by 800, open `?week=20270109`. It is the same for `20270110` and
  `9223372036854775805`.
- Right: README.md says that at this size "a first visit shows one whole errand, the dice, Hint and Roll
  without scrolling".
- Seen: the dice cover the last 7 pixels of the first errand, "Take the cat to the vet", which cuts off
  its border and the foot of "Ready: draining won't help". It can still be read and played. No week
  that was tried with seven digits or fewer does this.

### For the owner to decide

These come under gaps that README.md names, or the ticket asks for them, but each could hurt a player.

- **One wrong letter in a save can change the diary, with no notice.** The save
  `{"week":1,"moves":[{"errand":"dentist","throw":{"cherry":1,"pear":2,"plum":6}}],"best_cloud":12}` has
  the dentist won and a cloud of 94%. With `plun` for `plum`, it's a flop, the cloud is 104%, and Plum
  can roll its 6 again. With `best_clout`, the smallest cloud is gone. README.md says "Nothing is dropped
  without telling the player", but also that an edit within the rules isn't noticed. Should a name that
  the game doesn't know count as damage?
- **A link takes away your place without asking, if you're between weeks.** With week 30 saved and no
  turn played, `?week=7` replaces it at once, as the ticket's case 3 asks. Back doesn't undo that, and
  nothing says that it was week 30. Should the page name the week that was left, or offer a way back?
- **A tab that once had no room to save may never save again.** Fill the storage, and roll until the page
  says that it couldn't save. Free the room, and play in a second tab. The first keeps its own diary,
  and still says that it couldn't save after its next roll. It does warn, and it didn't overwrite the
  second tab's diary, but what's played there is in no save.
- **A save that lacks only its last `}` loses everything,** including the week's number and the smallest
  cloud. The notice does show, and the text is put aside. Should more be rescued from it?

## 2027-01-09, of commit ca258b9

A second look at the same code, where the review above didn't look. Two small bugs, both on phones, where
Roll is hidden. No wrong number was found, and no play was lost without a warning.

### What was tried

All of it was on the built site, in Chromium. Phones were its emulation of a touch screen.

- Twenty weeks in a row, by hints and at random, past the largest week number and down to a cloud of 0.
  A separate model agreed on the chart of totals, the cautions, the dice's tags, the turns left, the
  timeline, the dice that a hint says can't refill, the diary's faces, clouds and rotation of captions,
  the ending's tallies, the postcard and the smallest cloud.
- Fairness, with the browser's own random numbers. Over 5,600 throws of all three dice, the remaining faces
  came up evenly (chi-squared 16.5, with 15 degrees of freedom). Another 2,240 turns, mostly by hints, won
  1,949 times, where their chances added up to 1,958.
- Taps in windows from 320 by 568 to 768 by 1024, upright and sideways. Larger text, and forced colors.
- Held keys, Caps Lock, other keyboard layouts, and where the focus goes after a roll or a dialog.
- The real clipboard: allowed, refused, on plain HTTP, and from odd addresses such as `//` and `/#a?week=3`.
- Storage that's blocked, or full twice over. Leaving in mid-roll, and coming back after another tab has
  played. Saying yes to the next week after another tab has begun it.

### Bugs, worst first

**1. On a phone that's held sideways, Hint pushes Roll off the screen.**
- Input: with no save, at 844 by 390, scroll down until Hint and Roll are in sight, and tap Hint.
- Right: the sentence appears and Roll stays in sight, as it does at 390 by 800 and 1280 by 600. The
  sentence tells the player to roll, and there's room for both.
- Seen: the page jumps so that the sentence is at the foot of the window. Hint and Roll are then at 388 to
  435 pixels, of 390, wherever they were before. The errand that was picked is off the top. So the player
  has to scroll down again to follow the hint. It's the same at 667 by 375, 800 by 360 and 932 by 430, and
  with a mouse at 640 by 400.

**2. On a phone that can't save, the notice about that covers Hint and Roll.**
- Input: block sites from keeping data in the browser's settings, or fill the storage. With no save, at
  390 by 800, open `?week=7`, and tap the middle of Roll.
- Right: the dice roll, with the notice clear of them. README.md says that a first visit at this size shows
  Hint and Roll, and the ticket that a newcomer lands in the week "with nothing to click".
- Seen: "Your changes couldn't be saved on this device." lies over about nine tenths of both buttons, with
  their labels, and the tap does nothing. It was still there after 15 seconds. Once it's dismissed, play
  goes on. At 768 by 1024 and 1280 by 800 it's clear of them.

### For the owner to decide

- **By touch, there's no way to see what an errand needs before it opens.** Its goal is only in the tooltip
  of its bar in the planner. A mouse or Tab shows that, but neither a tap nor a long press did. Hints and
  warnings do look ahead to such errands. Should a tap on a bar show it?
- **A postcard doesn't show missed deadlines.** A week 7 of 28 trifles that all went well, with all nine
  errands missed, gives 28 suns and then "Severe weather: the cloud has grown by 32%." Should a turn that
  missed a deadline have its own symbol?
- **If the browser refuses the clipboard, the postcard and its link can't be had.** The page says "This
  browser wouldn't copy it.", and shows the text nowhere. Should it, so that it can be copied by hand?
- **The keys go by the character typed.** With a Russian layout the H key does nothing, and with a French
  one the 1 key needs Shift. The buttons still work. Should the keys' places count too?
