# Use Up the Bad Luck

A dice game for sulkers. A small raincloud follows you through a week of errands, and your three
dice forget each face after rolling it. So waste the bad rolls on toast, and save the good ones for
the job interview. A comic diary records the week, and how much the cloud has shrunk.

It's a page of HTML and SVG, written in Stet. Stet's pages are experimental, and this one has only
been tried in Chromium.

    stet run --watch    # serves it at http://127.0.0.1:8080 (needs Node 22.15 or later)
    stet test           # runs the tests, a few of which need Chromium
    stet prove          # proves the claims
    stet release        # writes the site to site/dist

## How to play

A week has 28 turns. On each, pick an errand, pick one, two or three dice, and roll. By the keys,
E goes through the errands, 1, 2 and 3 pick up or put down the dice, and R rolls.

| Errand | Needs | Cloud, if it goes well | If it flops | When |
|-|-|-|-|-|
| Big deal | at least 12 or 13 | −18 | +10 | One try, by its deadline |
| Chore | at least 7 to 10 | −6 | +4 | One try, by its deadline |
| Trifle | at least 3 to 6 | −1 | +1 | There's always one |
| Sulk | at most 3 to 6 | −2 | +1 | There's always one |

The cloud starts at 100%, and can't go below 0. Missing a deadline costs as much as a flop. A die is
*sour* if its remaining faces average under 3.5, and *sweet* if they average 4 or more.

A week's number settles its errands and deadlines, but not its rolls. The browser keeps the current
week and your smallest final cloud, and a reload doesn't take back a roll. Starting the next week
replaces the diary. If a save is damaged, the game starts again from week 1.

## The rules that it keeps

**A die never repeats a face until all six have appeared, and then it refills completely.**
- Proved: no face comes up twice in a round of six, a die has just the faces that its round hasn't
  shown, and the sixth roll restores all six. A turn leaves the dice that weren't thrown alone, and
  the faces recorded in the diary are the dice's own rolls.
- Only tested: that the page draws those faces, that a roll can land on any of them, and that a save
  with a repeated face is rejected.

**Every errand's displayed chance uses exactly the faces remaining.**
- Proved: a chance is counted from a list that has every combination of the picked dice's remaining
  faces, once each, and nothing else. It's rounded to a whole percent that's less than a point out,
  and is 100% only if every throw wins and 0% only if none does.
- Only tested: adding up a throw and comparing it with the goal, and that the page shows each errand
  its own chance and rolls from that same list.

**The planner warns when a deadline leaves too few turns to reach a refill.** The turn of the errand
itself isn't a spare one, and a full die has no refill to wait for.
- Proved: for each open errand with a deadline, a die is named just when rolling it on every spare
  turn wouldn't refill it. However the week goes on, a die that was named isn't full by the deadline.
- Only tested: that playing out those turns does refill a die that wasn't named, that an errand that
  hasn't opened yet never needs a warning, and that the page shows the warnings.

It's also proved that a turn changes the cloud by its errand's stakes plus the cost of what it
missed, never takes it below 0, and changes nothing if it's refused. Which deadlines a turn misses is
only tested, and so are the dealing of a week, saving, two tabs at once, the ending and the layout.
One more test has two simple players try a hundred weeks. The one that drains its dice ends with a
cloud of about 36% on average, and the one that rushes in with about 69%.

## The code

It's all in site/src, with each file's tests and styles beside it.

| Part | Files |
|-|-|
| The rules, with no page in them | die, dice, pairs, odds, calendar, errands, agenda, week, planner, report |
| The state | game, saved_game, commands |
| The views | app, masthead, planner_view, stage, errand_list, dice_tray, die_face, roller, ending, diary, frame |
| The words and the drawings | stories, words, art/ |

A save is a week's number and its moves, which are played again on loading. So changing how weeks
are dealt, or which errands there are, can spoil saved weeks. A test pins the first week for that reason.

The page uses Stet's look, icons, dialog, toasts, tooltips and shortcuts. It keeps to light colors,
like a printed comic. It leaves out extra/sortable, since errands are picked one at a time as the dice
change and there's no list to reorder, and extra/data_table, since the planner is a timeline and the
errands are buttons.
