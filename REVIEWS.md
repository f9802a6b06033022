# Reviews

## 2027-01-09, of commit 74070fb

Two small bugs, both with links. None was found in the dice, the chances, the planner or the hints.

### What was tried

All of it was on the built site, in Chromium, with real storage and real time.

- Six whole weeks of random play, with week numbers of 1 to 19 digits. Every chance, drained chance,
  warning, hint and cloud, and the ending's list, agreed with a separate model in exact fractions.
- Twenty addresses, with odd escapes, 30,000 leading zeros and numbers round 2^63, each followed by a
  roll and a reload. The first screen at 390 by 800, for links to weeks 1 to 160 and some larger ones.
- Back and Forward past a link, answered or not. Keys while a dialog is open, and a double click where
  "Tear it out" appears. Two tabs that follow a link in mid-roll, end a week and both start the next.
- About twenty damaged saves, damage twice over, and storage that's cleared, full, or full and then freed.

### Bugs, worst first

**1. A link fails if its address has a user name and password, and then stays in the address.**
- Input: serve the site behind HTTP basic authentication, as one might for a preview. With no save, open
  `http://guest:rain@HOST/?week=7`. Roll once, and reload.
- Right: week 7 opens with no message, and the reload goes on with it. README.md says that a followed
  link's query is taken out, so that "a reload goes on with the saved week, and doesn't ask again".
- Seen: week 7 opens with "Something went wrong.", and `?week=7` stays. The reload asks to tear out the
  diary. With week 8 saved and no turn played, a reload goes back to week 7 without asking.
  `?week=seven` also says "Something went wrong.", and never that the link is broken. The same address
  with no query works. A postcard's own link has no password, so few players will meet this.

**2. After a link to some long week numbers, a phone's first screen has no whole errand.**
- Input: with no save, at 390 by 800, open `?week=20270109`. It is the same for `20270110` and
  `9223372036854775805`.
- Right: README.md says that at this size "a first visit shows one whole errand, the dice, Hint and Roll
  without scrolling".
- Seen: the dice cover the last 7 pixels of the first errand, "Take the cat to the vet", which cuts off
  its border and the foot of "Ready: draining won't help". It can still be read and played. No week
  that was tried with seven digits or fewer does this.

### For the owner to decide

These come under gaps that README.md names, or the ticket asks for them, but each could hurt a player.

- **One wrong letter in a save can change the diary, with no notice.** The save
  `{"week":1,"moves":[{"errand":"dentist","throw":{"cherry":1,"pear":2,"plum":6}}],"best_cloud":12}` has
  the dentist won and a cloud of 94%. With `plun` for `plum`, it's a flop, the cloud is 104%, and Plum
  can roll its 6 again. With `best_clout`, the smallest cloud is gone. README.md says "Nothing is dropped
  without telling the player", but also that an edit within the rules isn't noticed. Should a name that
  the game doesn't know count as damage?
- **A link takes away your place without asking, if you're between weeks.** With week 30 saved and no
  turn played, `?week=7` replaces it at once, as the ticket's case 3 asks. Back doesn't undo that, and
  nothing says that it was week 30. Should the page name the week that was left, or offer a way back?
- **A tab that once had no room to save may never save again.** Fill the storage, and roll until the page
  says that it couldn't save. Free the room, and play in a second tab. The first keeps its own diary,
  and still says that it couldn't save after its next roll. It does warn, and it didn't overwrite the
  second tab's diary, but what's played there is in no save.
- **A save that lacks only its last `}` loses everything,** including the week's number and the smallest
  cloud. The notice does show, and the text is put aside. Should more be rescued from it?
