# Use Up the Bad Luck

A dice game for sulkers. A small raincloud follows you through a week of errands, and your three
dice forget each face after rolling it. So waste the bad rolls on toast, and save the good ones for
the job interview. A comic diary records the week, and how much the cloud has shrunk.

It's a page of HTML and SVG, written in Stet. Stet's pages are experimental, and this one has only
been tried in Chromium.

    stet run --watch    # serves it at http://127.0.0.1:8080 (needs Node 22.15 or later)
    stet test           # runs the tests, a few of which need Chromium
    stet test --scripts # also runs site/test, which tries the built site in Chromium
    stet prove          # proves the claims
    stet release        # writes the site to site/dist

## How to play

A week has 28 turns. On each, pick an errand, pick one, two or three dice, and roll. By the keys,
E goes through the errands, 1, 2 and 3 pick up or put down the dice, H gives a hint, and R rolls.
The page always names the week's number and, until the week is over, the turn to play. At 390 by 800,
a first visit shows one whole errand, the dice, Hint and Roll without scrolling.

| Errand | Needs | Cloud, if it goes well | If it flops | When |
|-|-|-|-|-|
| Big deal | at least 12 or 13 | −18 | +10 | One try, by its deadline |
| Chore | at least 7 to 10 | −6 | +4 | One try, by its deadline |
| Trifle | at least 3 to 6 | −1 | +1 | There's always one |
| Sulk | at most 3 to 6 | −2 | +1 | There's always one |

The cloud starts at 100%, and can't go below 0. Missing a deadline costs as much as a flop. A die is
*sour* if its remaining faces average under 3.5, and *sweet* if they average 4 or more.

The planner names each die that can't refill before a deadline, and the rolls that it needs. It names
full dice too, so every week opens with a warning. Its tip about which dice are worth draining shows
until a week's first roll, and after that whenever there's no warning.

Each bar in the planner has a sentence that says what its errand needs, and when. A mouse or Tab shows
it as a tooltip. A tap shows it next to the timeline, until the player taps elsewhere or scrolls, and
picks and saves nothing.

A week's number settles its errands and deadlines, but not its rolls. The week after the largest
number that a save can hold is week 1.

There are some limits:
- A week's number of eight digits or more may clip the first errand on a phone's first screen.
- The keys go by the character typed, so on some keyboard layouts they do nothing, or need Shift.

### Draining

A die is *worth draining* for an errand if it has a 1, 2 or 3 left, and no more faces left than there
are turns to spare. To *drain* is to roll just those dice each turn, deciding afresh, until there are
none, and then try the errand with all three. The *drained chance* is how often that wins. Like the
warnings, it ignores other deadlines.

Whichever dice are picked, each open big deal and chore shows its drained chance, if that beats its
chance now with all three dice. Both are rounded first. Otherwise it says that draining won't help,
and it's *ready*, unless its chance with all three is 0%.

### Hints

Hints are a rule of thumb, not the best play. Hint picks an errand and dice, and says why. It takes
the first of these that applies:

1. An errand that's due on this turn, with all three dice.
2. A big deal that's ready, the earliest due, with all three.
3. The next errand due, if it's ready, with all three. One that hasn't opened isn't ready.
4. The dice worth draining for the next errand due, open or not. If there are none, the die whose
   remaining faces average lowest, with ties going to Cherry, then Pear. They go on the trifle or the
   sulk, whichever does better on average by its stakes and exact chance. A tie goes to the trifle.

With no deadline left, Hint says so and changes no pick. It does nothing while the dice tumble, or
once the week is over. Its sentence is brought into view together with Hint and Roll, and goes when the
pick or the turn changes, also from another tab.

### The diary and the ending

Each trifle and sulk has three captions for going well, and three for a flop. Each three are used in
rotation, starting afresh with each week.

The ending lists the nine errands by deadline, each as won, flopped or missed, with the chance that
was taken. One that was tried while it showed a drained chance is marked as *rushed*, with that chance,
even if it was won. Beside the big deals won is the number expected: the sum of the exact chances that
were taken on big deals, to one decimal, with halves rounded up.

## Links

"Copy my week" ends its postcard with "Play this week: " and a link: the page's own address with
`?week=7`, and no other query, fragment, user name or password. Whoever follows it plays that week from
Monday morning, with full dice, a cloud of 100% and their own rolls. It's an ordinary week, which is
saved, counts toward the smallest cloud and leads to week 8.

- With no save, or no turn played in the saved week, the link's week starts at once.
- Otherwise it would tear out a diary, so the page asks first, even if that's a diary of the same week.
  It also asks if the save is damaged, so that the player hears of that before it's saved over. After a
  no, nothing has changed.
- The smallest cloud is kept. A finished week that's torn out counts toward it, as it does when the next
  week is started, and an unfinished one doesn't.
- The number is in plain digits, from 1 to 9223372036854775807, and may have leading zeros. It's read
  after an address's escapes, so `%37` is 7. The first `week` counts, and other parameters are ignored.
- If `week` is anything else, the page opens as it would without it, and a notice at the top says that
  the link is broken. It doesn't block play, and stays until it's dismissed or the dice are rolled.
- Once a link has been followed, declined or found broken, its query is taken out of the address. The
  rest stays, including any user name and password.

There are some limits:
- A link replaces a week with no turn played, and doesn't name the week that was left.
- A postcard doesn't mark missed deadlines, and can only be had through the clipboard.

## Saves

The browser keeps the current week and your smallest final cloud, and a reload doesn't take back a
roll. Finished diaries aren't kept: starting the next week replaces the diary, so the page asks first.
Roll plays one fair throw, on any errand and with any dice, and never tears out a diary.

A save is damaged if it can't be read, breaks the rules, or has a name anywhere that the game doesn't
know. It's then rescued:
- The week's number is kept if a good save could hold it. Otherwise it's week 1, with no moves.
- The moves are kept in order, up to the first that can't be read or breaks the rules. A move with
  an unknown name can't be read. If there's no list of moves, none is kept.
- The smallest cloud is kept if it's a whole number, 0 or more, whatever became of the rest.
- Text that can't be read at all, such as a save that's cut off, gives a new game.

The page then goes to its top, where a notice says that the save was damaged, which week this is, and
how many turns were kept. It doesn't block play, and stays until it's dismissed or the game next saves.
That save puts the damaged text aside, under `use-up-the-bad-luck.unread`, or `.unread.2` and so on if
that's taken. Until then a reload brings the notice back, even if it was dismissed. A save that's
damaged while the page is open is rescued too, and nothing is saved over it until the notice has been
shown.

If the storage is full or blocked, play goes on, and a notice at the top says that the game couldn't be
saved. That stays until it's dismissed or a save works. On a phone it takes the place of the line under
the title. If a diary isn't torn out after a yes, because another tab has moved the week on, a notice
says so until it's dismissed, the dice are rolled or a week is started.

There are some limits:
- Saves are in the browser's ordinary storage. So a browser that's killed can lose its last minute of
  rolls, and if two tabs roll within a few milliseconds, one roll may be lost.
- A tab that couldn't save may go on failing once another tab has saved. It says so.
- An edit to a save that keeps within the rules, and to the names that the game knows, isn't noticed.

## The rules that it keeps

Each rule is in bold, and the lines under it say how much of it is proved. Three gaps apply to them all:
- What the page shows is only tested. One test plays four whole weeks on the page. It compares every
  turn's faces, chances, drained chances, hints, warnings, missed deadlines and cloud with a plain model,
  and then the ending's list.
- No proof says that the page can't stop with an error.
- The proofs that say "the page only" rest on Stet's model of a page, which is experimental.

**A die never repeats a face until all six have appeared, and then it refills completely.**
- Proved: no face comes up twice in a round of six, a die has just the faces that its round hasn't
  shown, and the sixth roll restores all six. A turn leaves the dice that weren't thrown alone, and
  the faces in the diary are the dice's own rolls. That holds for a loaded week too.

**Every errand's displayed chance uses exactly the faces remaining.**
- Proved: a chance counts every combination of the picked dice's remaining faces once, and nothing else.
  A throw wins if its faces add up to the goal or better. The chance is rounded to a whole percent
  that's less than a point out, and is 100% only if every throw wins and 0% only if none does.
- Proved: each of those throws is equally likely, assuming that the browser's random numbers are. Any of
  them can be played on an errand that's on offer, and the diary then records the same chance. The page
  only plays a throw that came from such a roll of that week's dice, or from a save.
- Checked by the compiler: a throw is hidden from the rest of the code until it's being saved. So Roll
  can't pick the better or the worse of two.
- Only tested: that Roll throws the picked dice on the picked errand, and that the throw is saved
  whether it's good or bad. Tests try the lowest and the highest throw for all 25 errands with all seven
  hands, and all 216 for one interview. Another counts the throws of 120 presses.

**The planner warns when a deadline leaves too few turns to reach a refill.** The turn of the errand
itself isn't a spare one. A full die needs six rolls, and is only let off when no turn is left to spare.
- Proved: for each errand with a deadline that's still to come, open or not, a die is named just when
  rolling it on every spare turn wouldn't refill it. However the week goes on, a die that was named
  doesn't refill by the deadline.
- Proved: a die that isn't named can refill in time by being rolled on trifles, whatever it shows. That's
  about one die and one errand, and not about other deadlines on the way.
- Only tested: that all the dice that aren't named can refill together without missing another errand's
  deadline, if they're thrown on that errand too. So are the numbers of turns and rolls in a warning.

**A drained chance is exactly how often draining wins, from just the faces remaining.**
- Proved: which dice are worth draining. With none, the drained chance is the chance now with all three.
  Otherwise it's the average of the next turn's drained chance, over every way in which those dice can land.
- Proved: an open errand has a drained chance just when that beats its chance with all three dice,
  both rounded. It's ready just when it has none, and some throw of all three would win.

**A hint is always a move that the rules allow, and a player who follows every hint misses no deadline.**
- Proved: there's a hint just when a deadline is still to come. It has an errand that's on offer and at
  least one die, and any throw of those dice can be played. Playing it misses no deadline, and when
  there's no hint, no move does.
- Only tested: that it follows the four steps under Hints, that the page then picks its errand and dice,
  and what its sentence says.

**Asking for a hint never rolls, saves or changes a chance, and reveals nothing about the next throw.**
A hint does pick dice, so the chances that are shown follow the new hand, as they do after a click.
- Checked by the compiler: giving a hint can't touch the save or draw a random number. The next throw
  isn't drawn until Roll is pressed.

**Each errand with a deadline is tried or missed exactly once.**
- Proved: every week has four big deals and five chores, all different, and no two are due on the
  same turn. Each is on offer from when it opens until it's tried or its deadline passes. By then it has
  been tried or missed exactly once, and its status in the planner agrees.
- Proved: a turn changes the cloud by its errand's stakes, stopping at 0, and then adds the cost of
  what it missed. A turn that's refused changes nothing. The goals are in the ranges of the table above.
- Only tested: that the stakes are the ones in that table.

**A save gives back the week that was saved.**
- Proved: what's written has the week's number, all its moves and the smallest cloud. A save that
  loads has just the ones that were read from it.
- Checked on each load: that the week is at least 1, the smallest cloud isn't negative, and every move
  is allowed.
- Only tested: turning those into text and back, and that a good save loads with no notice. So is that a
  reload doesn't take back a roll, unless the browser had no room to save it.

**A rescued week has only the first moves of its save, each within the rules, and as many as it can.
Nothing is dropped without telling the player.**
- Proved: of the parts that were read, the week's number and the smallest cloud are kept just when
  they're good. If the number is good, the moves are kept in order, up to the first that couldn't be read
  or breaks the rules. The rules above about dice and deadlines hold for a rescued week too.
- Only tested: reading those parts from the text, telling the player, and putting the text aside. One test
  misspells or adds a name at every place in a save. It's also only tested that a link asks before it saves
  over a damaged save.
- Not covered: damage that leaves a save that the game could have written, such as one face for another.

**A diary is only torn out when the player has seen it and said yes.**
- Proved: the page only starts a week again, or starts the next, after a yes in a dialog. A link's week
  needs a yes too, unless no turn has been played. A roll keeps the week's number and every earlier turn.
- Proved: a roll, a restart, a link or a move to the next week changes nothing unless the saved week is
  still the one that it was chosen from. Starting again keeps the week's number and the smallest cloud.
  Only a finished week leads to the next, which keeps the smaller of the two clouds.
- Checked by the compiler: only two one-line functions in save.stet can change the browser's storage.
  One saves those changes, and the other saves a damaged save's rescue.
- Only tested: that each control makes the right change, from the week that the player saw, and that a
  yes is only used for what it was asked about. So are those two lines, so read any edit to them with care.

**A postcard's link leads to the very week that the postcard names, for any number that a save can hold.**
- Proved: a postcard's first line has its week's number, and its last has the link for that number.
  Whatever the page's address, that link is read back as the same number, and the week that's started
  for it has that number.
- Only tested: that the same number deals everyone the same errands and deadlines, also after the game
  is changed. So is that the page uses its own address, and follows a link or asks, and which links
  are broken.

**A link carries a week's number and nothing else. No address can set a roll, a cloud or the smallest
cloud.**
- Proved: a postcard's link is the address up to its query or fragment, and then just `?week=` and the
  number.
- Proved: for a link, the page only starts the week whose number it read there. That week has no turn
  played, full dice and a cloud of 100%.
- Proved: no roll, restart, link or next week loses the smallest cloud or makes it larger. If it changes,
  it's to the cloud that the player's own finished week ended with.
- Only tested: that nothing else in an address changes the game, and that a postcard's link has no user
  name or password.

**Once a link has been followed, declined or found broken, a reload goes on with the saved week and
doesn't ask again.**
- Only tested: each of those, at twelve addresses with odd paths, fragments, user names and passwords.

**No notice covers Hint or Roll, and asking for a hint never sends Roll off the screen.** Notices stay at
the top of the window, and the two buttons pass over them as they scroll by.
- Only tested: each thing that the page can say, in seven windows, all the way down the page. So is a
  hint from the top and from the foot of the page, in ten windows, the shortest of them 320 pixels high.

Also proved are which dice are sour or sweet, and each errand's result, chance and drained chance in the
ending's list. The rest of the ending, the number expected, the captions and the layout are only tested,
as are a tap on a bar, and that an errand can be seen when a key reaches it.

One more test has two simple players try a hundred weeks. The one that drains its dice ends with a
cloud of about 36% on average, and the one that rushes in with about 69%. A third follows every hint
for a thousand weeks, and wins about 62% of the big deals.

## The code

It's all in site/src, with each file's tests and styles beside it. The scripts in site/test try what a
page test can't: blocked storage, an address with a password, and what lies on top of a button.

| Part | Files |
|-|-|
| The rules, with no page in them | die, dice, luck, cup, pairs, odds, calendar, errands, agenda, week, planner, draining, hint, report, rescue, link |
| Why the short cut in draining is exact | draining_proof |
| The state | game, save, saved_game, commands, invitation |
| The views | app, notices, masthead, planner_view, stage, errand_list, dice_tray, die_face, roller, ending, diary, frame |
| The words and the drawings | stories, words, hint_words, art/ |

A save is a week's number and its moves, which are played again on loading. So changing how weeks
are dealt, or which errands there are, can spoil saved weeks, and change where old links lead. Tests pin
two weeks and a save for that reason. model.tests has the plain model, which must stay apart from the rules that it checks.

The page uses Stet's look, icons, dialog, toasts, tooltips and shortcuts. A finger gets no tooltip, so a
tapped bar's sentence is in a floating panel. The page keeps to light colors, like a printed comic. The
ending's list is a plain table, since extra/data_table adds 29 KB to the download and opts out of a
check on outside text, which package.stet forbids. The page leaves out extra/sortable, since errands are
picked one at a time as the dice change and there's no list to reorder. Only the ending has toasts. The
notices and a hint's sentence aren't toasts, since those would cover Roll on a phone, and can't be taken
down when the game saves or the pick changes.
