# The Impossible Hailstone

This is a game that finds out which kinds of bad physics you feel most keenly. In each *storm*, nine
hailstones clatter down a generated ice citadel, and one of them breaks the laws of motion, once. It
rebounds too high, leaves at a wrong angle, turns before contact or briefly falls too slowly. You
try to pick it out, and a slow replay then draws the honest path beside the false one.

Each of those four kinds of cheat gets subtler as you catch it. Twelve storms make a *watch*, and
after each watch you get a *reading*, which says how well you feel each kind.

## Run it, and play a storm

The game is a web page, written in Stet. Stet's pages are experimental, and this one has only been
tried in Chromium. You need Stet, and Node 22.15 or later.

1. Run `stet run --watch` in this folder.
2. Open <http://127.0.0.1:8080/?storm=1c943fe1349cd3efea31c52d2a>. That's a link to one particular
   storm, so the card says "A friend's storm".
3. Press "Watch it". The cheating comes about two seconds in. After six and a half seconds the storm
   freezes, and each stone gets a number.
4. Press 2. The replay begins, and the card gives this verdict:

   > **Caught it**
   >
   > It left the ice at the wrong angle, by 47°. That put it 5.5 stone widths from where it should
   > have been.
   >
   > This was a friend's storm, at level 1, and isn't counted.

5. Press "Next storm" to begin a watch of your own.

## What's proved, in brief

It's proved that every storm you can be asked to judge has exactly one cheat, which cheats once, in
clear view, and by as much as its level calls for. It's also proved that picks are judged, looks are
counted, levels change and points add up as the rules below say, and that a link's code deals the
storm that it came from.

It's only tested that the laws of motion are good physics, and that a fair storm is always found.
The page itself is only tested too, apart from which of its code may pick a stone or save. That
includes what it paints and says, how it takes clicks and taps, and keeping the storm on the screen.
[The full account](#whats-proved) comes after the rules.

    stet prove          # proves the claims
    stet test           # runs the tests, and needs Chromium
    stet test --scripts # also tries pinches, a pen and resets of the graphics, and needs Python 3
    stet release        # writes the site to site/dist

## The rules

### Picking a stone

- Click a stone as soon as it feels wrong, or wait for the storm to freeze, and then click it or
  press its number. The numbers run from left to right. A pick on the cheat is a *catch*, unless
  it's too soon, and any other is a *miss*.
- While just one of a storm's two [looks](#looks) has been used, a pick before the cheating begins
  is *too soon*. That's a miss like any other, whichever stone it's on. Once both are used, a pick
  is judged at any moment.
- A press that lands on a stone picks a stone that it landed on, whatever trails cross it. One that
  lands on none picks the nearest within reach, and a moving stone's trail counts for 0.15 seconds.
- N goes on, R replays, Z zooms and M mutes. The eye beside each kind shows an example.

### Looks

- A storm may be watched twice in all, over reloads and in all tabs together. Each of those *looks*
  is used as soon as it begins, and after both the storm comes back frozen, to be answered as usual.
  Examples and replays use none.
- A catch once both looks are used, in any tab or by a reload, is on a *second look*.
- A tab can't play its storm again once another has answered it or started over. Only the first
  answer to a storm counts.

### Levels and watches

- Each kind of cheat has its own level, from 1 to 10, and starts at 1. Your own storms are dealt at
  your level for their kind.
- A level's *distance* is how far its cheat has to stray. That's five stone widths at level 1, and a
  little over half of one at level 10.
- A catch on the first look climbs two levels until you first miss that kind, and one after that. A
  catch on a second look climbs one level and never two, but it's no miss. A miss drops one.
- A watch has three storms of each kind.

### The reading

Each answer, caught or missed, earns its kind as many *points* as the level that it leaves that kind
at. The reading adds these up over the latest eight whole watches, or all if there are fewer. An
unfinished watch adds nothing, and one that has dropped out still shapes the levels.

The headline is the first of these that applies. It names kinds in their usual order: high rebound,
wrong angle, early turn, slow fall.

1. **Clear.** Rank the kinds by points, and go down to the first that leads the next by 30 or more.
   It and those above it are named, as in "You feel a wrong angle most keenly".
2. **"The hail has kept its secrets",** if no kind averages more than 2 points a storm.
3. **"You feel all four cheats alike",** if eight watches count, and the top and the bottom are
   fewer than 30 points apart.
4. **A hunch,** which names the kinds with the most points, as in "So far, a wrong angle is ahead"
   or "So far, all four are even". It says how far they are ahead of the next.

The points are four bars on one scale, most first and ties in the usual order. A full bar is 10
points a storm. The details under them come from the watches that count, and "Copy to share" gives
the same headline, watches and points.

### The replay

- A white ring is labelled where the cheating began, and a green one where an early turn should have
  met the ice.
- Where the honest path would lie along the false one, it's moved aside, and the picture says so. If
  it doubles back on itself it's spread out in time too, unless the cheat is a wrong angle. Heights
  stay true, the stones and rings stay at their true places, and thin level lines join them to the
  path. Paths stay put if their marks are apart from halfway on, neither stone ends on the other's
  path, and they aren't end to end on one line. So that depends on the screen and the zoom.

### Your record

- Your record is kept in this browser. A storm that you leave unanswered isn't counted, and comes up
  again.
- "Start over" asks first, and then forgets the record, with any looks that were used.
- If the record can't be read, the first screen says so and play starts afresh. The old text is kept
  in the browser under "record.unread".
- An older record, which doesn't say which catches took a second look, keeps its levels and its next
  storm. Its catches count as first-look catches.

### Sending a storm to a friend

- "Copy link" is there at the freeze and beside the verdict, but not for an example. It says whether
  the link was copied, and leaves your record as it was.
- The link opens a card, "A friend's storm", and "Watch it" plays the very same storm, at the level
  that it was played at. Neither the card nor the link names the kind or the cheat.
- A friend's storm is played as usual, with two looks and "Too soon", but it isn't counted and
  nothing is saved of it. So opening the link again plays it afresh.
- It waits while you look at examples. Once you go on with your own watch, the link leaves the
  address, and a reload doesn't bring its storm back.
- **A link to the storm that you've yet to answer is still your own storm,** in the browser that has
  your record. Its card says so, it has just the looks that are left, and the answer counts.
  Otherwise it could be watched any number of times, and its cheat be shown, before you answered it.
  Once it's answered, the link plays it as a friend's.
- If a link can't be read, as when it's been cut short or mistyped, the first screen says so, and
  play goes on as usual.

### Fingers, pens and double clicks

- A finger or a pen picks only by a *tap*, which lifts without having strayed more than 10 pixels.
  It's judged by where and when it came down. A touch picks nothing if it goes further, is
  interrupted, is joined by another finger, or lands on a page that's still scrolling. Swipes and
  pinches on the stage move the page, except while the hail falls.
- For half a second after a storm comes onto the stage, or "Go back to it" is pressed, a click or a
  tap on a stone or its number picks nothing. So a double click is no answer. Keys pick at once.

### Keeping the storm in view

- Starting a storm brings the whole stage onto the screen if it can fit, pinched or not. No key
  starts one behind a dialog, and notices are hidden until it's answered.
- A storm plays only while the whole stage is on the screen. Otherwise it waits, and says so on the
  screen, even on a pinched page. Then it goes on from where it stopped, and uses no further look.
  If the stage is scrolled away, a button takes you back to it. If it can't fit, you're told to zoom
  out or enlarge the window, and once it can, it's scrolled onto the screen for you.
- A storm also waits while its tab is hidden, and slows down if frames are few.
- If the browser's graphics are reset, whatever was on the stage is painted again as soon as the
  browser can draw. A storm waits until then, and says so.

### A fair storm

A *round* is a storm with its cheat. Here a stone is 18 units wide, a tick is 1/120 of a second, and
`step` is the function that holds the laws of motion.

- **Exactly one stone has exactly one violation.** Eight stones move by `step` at every tick. So
  does the ninth, except for one tick, or for 0.3 seconds on end if it's a slow fall, and its first
  such step really differs from the honest one. No two stones touch at any tick, so none can seem to
  pass through another.
- **The violation is what its name says.**
  - A high rebound leaves a face of the ice in the honest direction, and rises faster.
  - A wrong angle leaves a face of the ice with the honest velocity, turned.
  - An early turn bounces in the air, as if off ice that the honest stone hits within 0.4 seconds.
    It has air on every side, of at least 0.4 of its level's distance. That's two stone widths at
    level 1, and 4 units at level 10. The spec gives no figure, so this one is our choice.
  - A slow fall keeps falling, more slowly than the honest stone, and doesn't cut through any ice.
  - In the first three, the cheat and the honest stone each bounce just once in those 0.4 seconds,
    at 140 units a second or more into the face, and not on a corner.
- **The violation happens in clear view.** From 0.2 seconds before it starts until 0.4 seconds
  after, the cheat's center is above the snow, at least 40 units from the top and the sides of the
  960 by 720 scene, and at least two and a half stone widths from the center of any other stone. It
  makes no other bounce in that time. It never starts in the storm's first second or its last. No
  stone crosses a side of the scene, and each is below its top when the storm freezes.
- **A round is rejected if the false path stays too close to the honest one.** Within those 0.4
  seconds, the cheat gets at least its level's distance from where it should be at that moment, and
  no more than 1.2 times that. The honest path is that of the same stone, moving by `step`.
- **Violations shrink.** Every one at a higher level is smaller, by that measure, than every one at
  a lower level.

## Known limits

- Chance can still give a clear reading to a player who's equal at all four kinds. It depends on how
  sharply a player's catches fall off as the levels rise. Over eight watches, made-up equal players
  got one 8% of the time if they caught 89% at level 3 and 22% at level 7, but 36% of the time if
  they caught 76% and 35%.
- The page goes by what the browser says is on the screen. It can't tell if another window covers
  the stage, or the system's magnifier leaves some of it out. An edge may be out by under a pixel.
- On a pinched page that's scrolled to its very end, Chromium can leave "Go back to it" a pixel or
  two short, and it takes a second press. That happens at just under 1.2 times in a window of 1280
  by 800, so test/pinches.py fails there in a few runs out of a hundred.
- The stage doesn't shrink to fit a window that's under about 216 pixels high, so a storm waits
  there. Its look is used as it begins all the same, and a reload doesn't give that back.
- A storm can move on for a frame or so before the browser notices that its graphics were reset. A
  browser that never reports a reset isn't waited for, and one that never draws again needs a
  reload.
- A link to your own unanswered storm plays as a friend's in a browser without your record.
- A link holds a seed, and not the storm, so it relies on each seed always dealing the same round.
  Someone who reads this code can work out the cheat from it.
- An older version of the page, as in a tab that's been left open, forgets which catches took a
  second look if it saves the record.
- If the browser can't save, play goes on, but a reload or another tab forgets the looks and the
  answers that weren't saved.
- A browser has no lock on its storage, so two tabs that begin within a few milliseconds of each
  other may be charged one look between them. One that's killed may lose its last minute of saves.
- The cheat isn't equally likely in each place. It wears 5 in about 8% of rounds, and 2 or 8 in
  about 13% each.
- In a short window, the first screen opens scrolled past the stage.
- Forced colors, as in Windows' high contrast, hide the reading's bars, the watch's dots and the
  levels' rungs.
- Shortcuts follow the letter, and not the key. So on a Russian layout, the N key does nothing.
- In mid-replay, a label can pass over the cheat or blink out.
- A miss and then two catches of each kind still read "The hail has kept its secrets".
- In a gutter, `step` frees a stone from one face at a time, so its rim can sink about 4 units into
  the other, and rest 3 deep. That's the same for every stone.

## What's proved

**All the rules under [A fair storm](#a-fair-storm)** are proved of every round that can be played.
The last is proved in level.stet. The rest are claims on the type `Round`, in site/src/round.stet,
and no other file can make one. The claims have the figures written out, most of them in
promises.stet. They're about the scene, and not about the screen that shows it.

The dealer proposes rounds at random. Clear view, the kind, the distance and the room around the
cheat are checked on each proposal, and the proof is that no round gets past those checks. That the
dealer always finds a round in the end is only tested.

The claims share some definitions with the code, so a slip in one of these could pass the proofs:

- `step`, the search for the nearest ice, and the arithmetic of vectors, which are only tested.
- The false step of an early turn or a slow fall. It isn't proved that an early turn leaves at an
  honest bounce's speed and angle, or that a slow fall keeps its sideways motion.
- The levels' distances. They're proved to shrink from 90 units to 10, but those between aren't
  held to any figure.

These are proved too, in record.stet, scene.stet, link.stet, points.stet, finding.stet,
reading.stet, words.stet, picking.stet, sheet.stet, parting.stet and app.stet:

- **Picks** are judged a catch, a miss or too soon by the rules, and as on a second look whichever
  tab used the looks. Every stone has a number at the freeze, in the right order. A press on a stone
  picks one that it's on, but which stone any other press picks is only tested.
- **Looks** are counted by the rules, and a second look is at the same storm. Taking a look changes
  no answer, and an answer gives the next storm its two. That starting over does is only tested.
- **Levels and watches** follow their rules. Your own storm is of the kind that's due. A kind's
  level comes from that kind's latest storm, and an answer changes no other kind's.
- **Your record agrees with the verdict** on your own storm. It gets the catch or the miss, with the
  kind, the level and the look that were played, and the verdict has the level that results. A later
  answer to that storm changes nothing.
- **The reading** has each kind's own points, summed and ordered by its rules, and the right first
  and last watch. Which of the four headlines applies is proved, and so is that a hunch has the
  kinds with the most points and their true lead. A headline ends in "most keenly" only if the
  reading is clear, and then each kind that's picked out is at least 30 points ahead of every kind
  that isn't. The rest of the wording, including the kinds' names, is only tested.
- **A link's code deals the very storm that it was copied from,** at the freeze or the verdict, and
  whatever the friend's levels are. Reading any text as a code never panics. Carrying the code
  through the clipboard and the address is only tested.
- **A friend's storm leaves the record just as it was,** through both looks and the answer, and so
  changes no level and no reading. It has both looks each time that it's opened, and is judged like
  any other. That the page writes nothing at all to the browser's storage for it is only tested.
- **The storm that you've yet to answer can't be played as a friend's,** in the browser that has
  your record. Any other storm can.
- **No label in a replay covers another or crosses the stage's edge.** One that had no room would
  be left out. That each has room when the replay ends is only tested, on stages from 288 pixels
  wide, and so is that the labels are painted where they were laid out.
- **Moving a point of the honest path aside leaves its height as it was.**
- **Describing a violation never panics.**
- **A stone is picked only by the shortcuts, or by the code that checks clicks and taps.** That
  those checks are right is only tested.
- **Only beginning a look, answering a storm, starting over and muting write to the browser's
  storage,** and the page starts over only after a yes in a dialog.

These proofs cover the rules, and not the page around them. It's only tested that the page gives
them the right record, link, stone and moment, and then saves and shows what they decide, as when it
keeps a frozen storm from playing.

## What's only tested

- That `step` is good physics: stones follow a parabola, gain no energy, keep their centers out of
  the ice, and know a corner from a face.
- That the rounds look right to a separate onlooker, which uses neither `step` nor the referee. For
  each kind at each level it has to find the one cheat and name it, and it measures the air around
  an early turn or a slow fall from the buildings' outlines.
- That the replay's paths are side by side, and in the picture, on stages from 288 pixels wide.
- What becomes of an older or an unreadable record, and that each seed goes on dealing the same
  round.
- That a code which is cut short, or has a digit changed, can't be read, and that "Copy link" is in
  a window of 390 by 660. The browser's refusal to copy a link or a reading is tested with a
  stand-in for the clipboard.
- The reading's details, its bars and its shared text, and that the headline and the bars fit a
  phone from 320 by 480 pixels, or 568 by 320 on its side.
- Everything on the page: where in the scene a press lands, what's painted on screens of each size,
  the words and figures in the verdict and the reading, and two tabs watching and answering the
  same storm.
- The rules for [fingers, pens and double clicks](#fingers-pens-and-double-clicks), and for
  [keeping the storm in view](#keeping-the-storm-in-view), on screens from 320 pixels wide. The
  scripts in test/ cover a pen, a pinched page and a reset of the graphics.

Which knocks make a sound is tested, but nobody has listened to them, or played the levels by eye.
Touches, pens, pinches and resets were all emulated in Chromium, and no real pen or phone was tried.

## Where things are

The code is in site/src. **The rules** have no vars or views.

| Files | What they hold |
|-|-|
| citadel, physics, storm, violation, referee, round, dealer | Dealing a round. Each builds on those before it. |
| vector, dice | The arithmetic of points, and random numbers. |
| level, promises | The levels' distances, and what the claims on a round mean. |
| record, link, scene | The levels and the looks, a storm's code, and joining a round to the record. scene says whose storm it is, and what an answer did. |
| picking, clatter | Which stone a press means, and which knocks are heard. |
| points, finding, reading, words | Adding up the answers, judging the points, and putting things into rows and words. |
| camera, replay, parting, labels, sheet | Framing a replay, moving its honest path, and laying out its labels. |

**The state** is split by what it's about.

| File | What it holds |
|-|-|
| game | What the player can do, and where the main button leads. |
| player | The record, as the browser keeps it. |
| opened_link | The link that opened the page, and its standing. |
| theater, ticker | The scene on the stage and its clock, and moving them a frame at a time. |
| sight | Whether the stage can be seen, why a storm waits, and bringing the stage back. |
| playback | The replay's camera and transport. |
| presses | Telling a click or a tap from a swipe. |
| address, copier, sound | The page's address, the clipboard and the sounds. |

app.stet puts the page together, views/ has the markup, and paint/ draws on the canvases.

**The tests** of a file are beside it, in a .tests file of the same name. looks.tests and
friends.tests each follow one subject through the whole page. helpers.tests makes records and opens
the page, and pointers.tests presses points on it. The scripts in test/ drive Chromium themselves.

The spec functions, promises.stet, the onlooker in dealer.tests, the staircase in record.tests and
the score sheet in points.tests are second copies on purpose. Keep them apart from the code that
they check.

The page uses Stet's look, icons, dialog, toasts, tooltips, shortcuts and data_table. It leaves out
extra/zoomable, which lets a person pan and pinch a finished picture. Here the page aims the camera
itself, and paints again at each zoom so that the paths stay sharp. Stet has no part for charts, so
the reading's four bars are a plain list. "Copy link" answers in the card and not by a toast, since
toasts are hidden at the freeze, where they could cover the stones.
