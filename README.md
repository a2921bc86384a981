# The Impossible Hailstone

Nine hailstones clatter down a generated ice citadel, and one of them breaks the laws of motion,
once. It rebounds too high, leaves at a wrong angle, turns before contact or briefly falls too
slowly. Catch it, and a slow replay draws the honest path beside the false one.

It's a web page, written in Stet. Stet's pages are experimental, and this one has only been tried in
Chromium.

    stet run --watch    # serves it at http://127.0.0.1:8080, and needs Node 22.15 or later
    stet test           # the page's tests need Chromium
    stet prove
    stet release        # writes the site to site/dist

## How to play

- Click a stone as soon as it feels wrong, or wait for the storm to freeze, and then click it or
  press its number. You can watch a storm once more before you answer.
- Each kind of cheat has its own level, from 1 to 10. A cheat strays by at least five stone widths
  at level 1, and by a little over half of one at level 10. A catch climbs two levels until you
  first miss that kind, and one after that. A miss drops one.
- A *watch* is twelve storms, three of each kind. After each comes your *reading*, which names the
  kind with the highest level as the one that you feel most keenly. It's a game and not an
  experiment, since one blind guess in nine is right.
- The eye beside each kind shows an example. N goes on, R replays, Z zooms and M mutes.
- Your record is kept in this browser. A storm that you leave unanswered isn't counted, and once
  you have a record the same storm comes up again.

## The rules, and what's proved

The rules of a round are claims on the type `Round`, in site/src/round.stet. No other file can make
one, so these are proved of every round that can be played.

- **Exactly one stone has exactly one violation.** Eight stones move by one function, `step`, at
  every tick. So does the ninth, except for one tick, or for 0.3 seconds on end if it's a slow fall,
  and its first such step really differs from the honest one. No two stones ever touch, so none can
  seem to pass through another.
- **The violation happens in clear view.** From 0.2 seconds before it starts until 0.4 seconds
  after, the cheat is above the snow, at least 40 units from the top and the sides of the 960 by 720
  scene, and at least two and a half stone widths from the center of any other stone. It never
  starts in the storm's first second or its last.
- **A round is rejected if the false path stays too close to the honest one.** Within those 0.4
  seconds, the cheat gets at least its level's distance from where it should be at that moment, and
  no more than 1.2 times that. The honest path is that of the same stone, moving by `step`.
- **Violations shrink.** Every one at a higher level is smaller, by that measure, than every one at
  a lower level.

The dealer proposes rounds at random. Clear view, the distance and the room between stones are
checked on each proposal, and the proof is that no round gets past those checks. The claims share
two definitions with them, `stay_apart` and `is_in_frame`, which are only tested. So is that the
dealer always finds a round in the end.

It's also proved that the record takes one answer for each storm, that the rule for the next level
raises it after a catch and lowers it after a miss, as far as the ends allow, and that the kinds
which are called keenest are just those at the highest level. Finding a kind's latest storm, to
apply that rule to, is only tested.

## What's only tested

- That `step` is good physics: stones follow a parabola, gain no energy and stay out of the ice.
- That each violation looks like its name. For each kind at each level, a separate onlooker that
  doesn't use `step` has to find the one cheat, and name it.
- Everything on the page: which stone a press picks, whether that's a catch, what's painted, the
  figures in the verdict and the reading, and two tabs answering the same storm.
- That the page keeps the view clear. The stage is scrolled into the window when a storm starts, on
  screens from 320 pixels wide, notices are hidden while it falls, and it waits if the tab is hidden.

Which knocks make a sound is tested, but nobody has listened to them, or played the levels by eye.

## Where things are

In site/src, the rules have no vars or views. They build on each other in the order citadel,
physics, storm, violation, referee, round and dealer, and record has the levels. game.stet has the
state, paint/ draws on the canvases, and views/ has the markup.

The page uses Stet's look, icons, dialog, toasts, tooltips, shortcuts and data_table. It leaves out
extra/zoomable, which lets a person pan and pinch a finished picture. Here the page aims the camera
itself, and paints again at each zoom so that the paths stay sharp.
