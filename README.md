# Use Up the Bad Luck

This is a dice game for sulkers. A small raincloud follows you through a week of errands, and you
roll dice to see how each one goes. An errand that goes well shrinks the cloud, and a flop makes it
grow. A comic diary records the week, and how much the cloud has shrunk.

Your three dice, Cherry, Pear and Plum, forget each face after rolling it. A die never repeats a face
until all six have appeared, and then it refills completely. So a 1 that you roll while making toast
can't come up at the job interview, unless its die has refilled. That's why you waste your bad rolls
on things that hardly matter, and save the good ones for things that do.

## How to run it and play

The game is a page of HTML and SVG, written in Stet. Stet's pages are experimental, and this one has
only been tried in Chromium. With Node 22.15 or later, run this and open http://127.0.0.1:8080.

    stet run --watch

A week has 28 turns, four to a day. On each turn you pick an errand, pick one, two or three dice, and
press Roll. The errand goes well if their total meets its goal. The aim is to end the week with the
smallest cloud that you can. If you're stuck, Hint picks an errand and dice for you.

Here is a first turn, as it goes on a first visit.

1. Look at "Job interview". It needs 13 or more, and your chance is only 26%, so leave it for now.
2. "Make toast" is already picked, with all three dice. It needs 3 or more, so its chance is 100%.
3. Press Roll. The toast goes well, the cloud shrinks to 99%, and each die loses the face that it showed.
4. Look at the interview again. If you rolled three 1s, its chance has risen to 42%. If you rolled
   three 6s, it has fallen to 8%, and you'll want those dice to refill before it's due.

You can play by the keys too. E goes through the errands, 1, 2 and 3 pick up or put down the dice, H
gives a hint, and R rolls.

## The rules

### Errands and the cloud

| Errand | Needs | Cloud, if it goes well | If it flops | When |
|-|-|-|-|-|
| Big deal | at least 12 or 13 | −18 | +10 | One try, by its deadline |
| Chore | at least 7 to 10 | −6 | +4 | One try, by its deadline |
| Trifle | at least 3 to 6 | −1 | +1 | There's always one |
| Sulk | at most 3 to 6 | −2 | +1 | There's always one |

Every week has four big deals and five chores, all different, and no two are due on the same turn.
Each is on offer from when it opens until it's tried or its deadline passes, so it's tried or missed
exactly once. A week's number settles its errands and deadlines, but not its rolls.

The cloud starts at 100%. A turn changes it by the errand's stakes, stopping at 0, and then adds the
cost of any deadline that was missed, which is as much as a flop.

### Dice and chances

Whatever the errand, Roll plays one fair throw of the picked dice, and leaves the others alone. Every
errand's chance uses exactly the faces remaining, and the diary records the chance that was shown. It's
rounded to a whole percent, but is 100% only if every throw wins, and 0% only if none does. A die is
*sour* if its remaining faces average under 3.5, and *sweet* if they average 4 or more.

### The planner

The *turns to spare* for an errand are those that are left before the turn on which it's due. For each
deadline that's still to come, open or not, the planner names each die that can't refill in those
turns, and the rolls that it needs. A full die needs six, and is only let off when there's no turn to
spare, so every week opens with a warning. A tip about which dice are worth draining shows until a
week's first roll, and after that whenever there's no warning.

Each bar in the planner has a sentence that says what its errand needs, and when. A mouse or Tab shows
it as a tooltip. A tap shows it next to the timeline until you tap elsewhere or scroll, and picks and
saves nothing.

### Draining

A die is *worth draining* for an errand if it has a 1, 2 or 3 left, and no more faces left than there
are turns to spare. To *drain* is to roll just those dice each turn, deciding afresh, until there are
none, and then try the errand with all three. The *drained chance* is exactly how often that wins. Like
the warnings, it ignores other deadlines.

Whichever dice are picked, each open big deal and chore shows its drained chance, if that beats its
chance now with all three dice. Both are rounded first. Otherwise it says that draining won't help,
and it's *ready*, unless its chance with all three is 0%.

### Hints

A hint is a rule of thumb, not the best play. It's always a move that the rules allow, and if you
follow every hint you miss no deadline. Hint makes the first of these picks that applies, and says why.

1. It picks an errand that's due on this turn, with all three dice.
2. It picks a big deal that's ready, the earliest due, with all three.
3. It picks the next errand due, if that's ready, with all three. One that hasn't opened isn't ready.
4. It picks the dice worth draining for the next errand due, open or not. If there are none, it picks
   the die whose remaining faces average lowest, with ties going to Cherry, then Pear. They go on the
   trifle or the sulk, whichever does better on average by its stakes and exact chance. A tie goes to
   the trifle.

With no deadline left, Hint says so and changes no pick. It does nothing while the dice tumble, or
once the week is over. Its sentence goes when the pick or the turn changes, also from another tab.

Asking for a hint never rolls, saves or changes a chance, and reveals nothing about the next throw.
The chances that are shown do follow the dice that it picks, as they do after a click.

### The diary and the ending

Each trifle and sulk has three captions for going well, and three for a flop. Each three are used in
rotation, starting afresh with each week.

The ending lists the nine errands by deadline, each as won, flopped or missed, with the chance that
was taken. One that was tried while it showed a drained chance is marked as *rushed*, with that chance,
even if it was won. Beside the big deals won is the number expected. That's the sum of the exact chances
that were taken on big deals, to one decimal, with halves rounded up.

### Starting a week

You can start a week again, which keeps its number, or go on from a finished week to the next. The week
after the largest number that a save can hold is week 1. Old diaries aren't kept, so starting a week
tears out the diary. That only happens once you've seen it and said yes, and a roll never does it.

However a week is started, your smallest final cloud is kept. A finished week counts toward it when it's
torn out for the next week or for a link's, and an unfinished one doesn't.

### Links

"Copy my week" gives a postcard that names its week, and ends with "Play this week: " and a link. For
week 7, that's the page's own address with `?week=7`, and no other query, fragment, user name or
password. Whoever follows it plays that week from Monday morning, with full dice, a cloud of 100% and
their own rolls. It's an ordinary week, which is saved and leads to week 8. No address can set a roll, a
cloud or the smallest cloud.

- With no save, or no turn played in the saved week, the link's week starts at once.
- Otherwise the page asks first, even if the diary is of the same week. It also asks if the save is
  damaged, so that you hear of that before it's saved over. After a no, nothing has changed.
- The number is in plain digits, from 1 to 9223372036854775807, and may have leading zeros. It's read
  after an address's escapes, so `%37` is 7. The first `week` counts, and other parameters are ignored.
- If `week` is anything else, the link is broken, and the page opens as it would without it.
- Once a link has been followed, declined or found broken, its query is taken out of the address. The
  rest stays, including any user name and password. So a reload goes on with the saved week, and
  doesn't ask again.

### Saves

The browser keeps the current week and your smallest cloud, and gives them back as they were saved. So a
reload doesn't take back a roll. If the storage is full or blocked, play goes on unsaved. Tabs share one
save, and if another tab has moved the week on, a roll or a yes that was meant for the old week changes
nothing.

A save is damaged if it can't be read, breaks the rules, or has a name anywhere that the game doesn't
know. It's then rescued, and nothing is dropped without telling you.

- The week's number is kept if a good save could hold it. Otherwise it's week 1, with no moves.
- The moves are kept in order, up to the first that can't be read or breaks the rules. A move with
  an unknown name can't be read. If there's no list of moves, none is kept.
- The smallest cloud is kept if it's a whole number, 0 or more, whatever became of the rest.
- Text that can't be read at all, such as a save that's cut off, gives a new game.

A save that's damaged while the page is open is rescued too, and nothing is saved over it until you've
been told. The game's next save puts the damaged text aside, under `use-up-the-bad-luck.unread`, or
`.unread.2` and so on if that's taken.

### Notices

A notice stays at the top of the window and doesn't block play. Any of these can be dismissed.

- A damaged save's notice says which week this is, and how many turns were kept, and the page goes to
  its top to show it. It goes when the game next saves. Until then a reload brings it back, even if it
  was dismissed.
- A broken link's notice goes when the dice are rolled.
- If a diary isn't torn out after a yes, because another tab has moved the week on, a notice says so
  until the dice are rolled or a week is started.
- If the game couldn't be saved, a notice says so until a save works. On a phone it takes the place of
  the line under the title.

### What stays in sight

The page always names the week's number and, until the week is over, the turn to play. On a phone of 390
by 800 pixels, a first visit shows one whole errand, the dice, Hint and Roll without scrolling. An errand
can be seen when a key reaches it, and a hint's sentence is brought into view together with Hint and
Roll. No notice covers those two buttons, which pass over the notices as they scroll by.

### Limits

- A week's number of eight digits or more may clip the first errand on a phone's first screen.
- The keys go by the character typed, so on some keyboard layouts they do nothing, or need Shift.
- A link replaces a week with no turn played, and doesn't name the week that was left.
- A postcard doesn't mark missed deadlines, and can only be had through the clipboard.
- Saves are in the browser's ordinary storage. So a browser that's killed can lose its last minute of
  rolls, and if two tabs roll within a few milliseconds, one roll may be lost.
- A tab that couldn't save may go on failing once another tab has saved. It says so.
- An edit to a save isn't noticed if it keeps to the rules and to the names that the game knows, as
  when one face is changed for another.

## What is proved, and what is only tested

What the page shows is only tested, partly by playing whole weeks beside a plain model of the rules. No
proof says that the page can't stop with an error, and the proofs about what "the page only" does rest
on Stet's model of a page, which is experimental.

These things are proved.

- **Dice.** A die never repeats a face before it refills, and the diary's faces are the dice's own rolls.
- **Chances.** A chance counts each throw of the remaining faces once, and is less than a point out. The
  throws are equally likely, if the browser's random numbers are. The page only plays a throw from such
  a roll or from a save. Which dice are sour or sweet is proved too.
- **Errands.** Each big deal and chore is tried or missed exactly once, the goals are in the table's
  ranges, and the cloud follows the stakes. The ending's list is given the right results and chances.
- **Warnings.** A die that's named can't refill in time. Any other can, by being rolled on trifles,
  though that says nothing of other dice, or of other deadlines on the way.
- **Draining.** The dice worth draining, the drained chance and being ready follow the rules above.
- **Hints.** There's a hint just when a deadline is still to come. It can be played, and misses no deadline.
- **Saves.** A save has the week's number, its moves and the smallest cloud, and loading gives just
  what was read. Of the parts that were read from a damaged save, a rescue keeps what the rules say.
- **Diaries.** The page only starts a week after a yes, unless it's a link's and no turn has been
  played. A roll keeps every earlier turn. No roll or new week loses the smallest cloud or makes it
  larger, or changes anything unless the saved week is still the one that it was chosen from.
- **Links.** A postcard's link has no query but its week's number, and is read back as that number. For
  a link, the page only starts that week, with full dice and a cloud of 100%.

The compiler checks that a throw is hidden until it's being saved, so Roll can't pick the better of two.
It also checks that a hint can't touch the save or draw a random number, and that only two one-line
functions in save.stet can write to storage. That a save keeps the rules is checked on each load.

The other rules are only tested. They include these, which the proofs might seem to cover.

- Roll throws the picked dice on the picked errand, and saves the throw whether it's good or bad.
- The stakes are the ones in the table, and a week's number goes on dealing the same week.
- The numbers in a warning are right, and the dice that aren't named can all refill together without
  missing another deadline, if they're thrown on that errand too.
- A hint follows its four steps, and the page picks what it says.
- A save is turned into text and back, and a reload doesn't take back a roll. A damaged save's parts are
  read from its text, you're told, and the text is put aside.
- Each control makes the right change, from the week that you saw, and a yes is only used for what was
  asked. The two functions that write to storage are only tested, so read any edit to them with care.
- The page follows a link, asks or finds it broken, and nothing else in an address changes the game. A
  postcard's link has the page's own address, with no user name or password.

The tests also show that the idea works. A simple player who drains the dice ends with a cloud of about
36% on average, and one who rushes in with about 69%. One who follows every hint wins about 62% of the
big deals.

## The code

    stet test           # runs the tests, a few of which need Chromium
    stet test --scripts # also runs site/test, which tries the built site in Chromium
    stet prove          # proves the claims
    stet release        # writes the site to site/dist

The code is all in site/src, with each file's tests and styles beside it. It has a few words of its own.
An *appointment* is a big deal or a chore, with the turns on which it opens and is due. A *pastime* is a
trifle or a sulk, which has no deadline. The *hand* is the dice that are picked, and a flop is `lost`.

| Part | Files |
|-|-|
| The rules, with no page in them | die, dice, luck, cup, pairs, odds, calendar, errands, agenda, week, planner, draining, hint, report, saved_game, rescue, link |
| Why the short cut in draining is exact | draining_proof |
| The state, where no file imports a later one | save, notice_board, game, pick, turn, new_week, invitation, commands |
| The views | app, notices, masthead, planner_view, stage, errand_list, dice_tray, die_face, roller, ending, diary, frame |
| The words and the drawings | stories, words, hint_words, art/ |

The tests share their weeks through helpers.tests, and their ways of driving the page through
page_helpers.tests. The plain model is in model.tests, and must stay apart from the rules that it checks,
as must `played_out` in draining.tests and every spec function. The scripts in site/test try what a page
test can't, such as blocked storage, a refused clipboard or an address with a password.

A save is a week's number and its moves, which are played again on loading. So changing how weeks are
dealt, or which errands there are, can spoil saved weeks, and change where old links lead. Tests pin two
weeks and a save for that reason.

The page uses Stet's look, icons, dialog, toasts, tooltips and shortcuts, and a floating panel for a
tapped bar, since a finger gets no tooltip. It keeps to light colors, like a printed comic. It leaves out
extra/data_table, which adds 29 KB to the download and opts out of a check on outside text that
package.stet insists on, so the ending's list is a plain table. It leaves out extra/sortable, since
there's no list to reorder. Only the ending has toasts, because a toast would cover Roll on a phone, and
can't be taken down when the game saves or the pick changes.
