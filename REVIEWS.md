# Reviews

Bugs 1 to 4 have since been fixed, and a storm no longer plays with any of its stage off the screen.

## 2027-01-09, at 29043e8

Two bugs, both in how the page meets a finger or a pinch. None was found in the rounds, the links or
the reading. All of it was seen on the built site in Chromium, with emulated touches and pinches,
and not on a real phone. Points are in pixels from the window's top left.

### Bugs

**1. A swipe to scroll is saved as an answer, and can cost a level.**

- Input: a touch screen of 390 by 660, and the record
  `{"seed":11,"outcomes":[{"kind":"wrong_angle","level":1,"is_caught":true}]}`. Tap "Next storm".
  Swipe the card up by 120, so that the storm stops 2.6 seconds in and the page says "The storm is
  waiting. Go back to it". Swipe back down by 120, from (300, 110), which is on the stage.
- Right answer: no answer is given. README.md says that a storm *waits* while the stage is scrolled
  out, and that a stone is picked by a click. The player was only going back, as they were told to.
- What it did: "Too soon", the cheat was shown, a miss was saved, and wrong angles fell from level 3
  to 2. That can't be undone, and as the kind's first miss it also ends its climbs of two. The same
  swipe from (100, 110) gave no answer, but didn't scroll either.
- It happens at the freeze too. With `{"seed":11}` at 320 by 480, "Watch once more" and "Copy link"
  are below the window. A swipe up from (260, 160) to reach them gave "It got away", and saved a
  miss with the second look unused. So did such a swipe at 375 by 553, and at 844 by 340.

**2. On a page that's been pinched larger, a storm doesn't start, and the way back does nothing.**

- Input: `{"seed":11}` on a touch screen of 390 by 660. Pinch to 2 times about (195, 640), and tap
  "Begin the watch".
- Right answer: README.md says that the stage is scrolled into the window when a storm starts, that
  a button takes you back to one that's waiting, and that a storm plays while a stage that's too
  large fills the window.
- What it did: a look was used, and ten seconds later no hail had fallen. The screen had a still
  citadel and no words at all, since "The storm is waiting" was below what could be seen. Dragging
  the stage did nothing. Dragging the strip under it down a little did start the storm. It didn't
  start at 2.5 or 3 times either, though it did at 1.3 to 1.75.
- With a trackpad: at 1280 by 800, pinch to 1.15 or 1.2 times about (1100, 700), and press N. The
  storm waits with the stage's top 25 or 53 pixels out of view. "The storm is waiting. Go back to
  it" shows, and clicking it changes nothing.

### For the owner to decide

README.md names the first four as limits or choices. Each was tried.

- **The cheat can be wholly out of view, with no warning.** A storm plays while a stage that's too
  large fills the window, though SPEC.md asks for clear view. With `{"seed":11}` at 390 by 660,
  pinch to 1.75 times about (370, 640), and begin. The left 39% of the stage is off the screen, and
  the whole violation happens there. The storm runs to the freeze, and uses a look. Without a pinch
  it takes a very short window: at 640 by 160, the top 48 pixels were cut off.
- **A link to your own unanswered storm isn't "A friend's storm",** as the ticket words it. Someone
  who opens their link to check it, and presses "Go back to your storm", spends their last look.
  The card does warn them. In another browser the same link shows them the cheat, at no cost.
- **If storage is full, answers aren't saved,** though the verdict says that the level goes up. A
  notice does say that the save failed.
- **Two tabs that begin at the same instant are charged one look.** That happened 8 times in 8, but
  it took a script, and a person could hardly do it.
- **On a short phone, the first screen opens with the title and the stage scrolled away.** At 375 by
  553 or 320 by 480, a friend who opens a link sees the card and the four kinds, and no citadel.

### What else was tried, and held

- 20,000 new rounds, 500 of each kind at each level. The tests' onlooker found just the one cheat in
  each, and no cheat left the top of the scene. No rim sank more than 5 units into the ice. In the
  browser, the slowest of 120 links began in 65 ms. They had the least and the greatest seed.
- A link copied through the real clipboard and played in another profile, with nothing written to
  its storage. Copying over plain HTTP. Links in capitals, with other parameters, with a full stop
  or a space after them, badly escaped, and 8,000 digits long. Back and Forward around a link, and
  pasting one's own link over its storm, answering, and going back to answer again.
- A whole watch, whose points matched a count by hand. A reading of 48,000 answers. A record that
  was cut short, and storage that was blocked. Keys with Ctrl, Alt, Meta and Shift, the number pad,
  and keys while the slider had the focus.
- Slips planted in a copy, to see what the claims permit. `stet prove` still passed with an early
  turn that flies off at any velocity, a slow fall that slides sideways, another distance for level
  5, and a hunch whose second line says "most keenly". README.md now says that those parts aren't
  proved. It also passed with the page saving the wrong storms, which README.md already called only
  tested. It refused a save from "Watch it".

## 2027-01-09, at c63262b

A second review of the same code, which looked where the first didn't. It found two more bugs, both
in the page and neither common. The two above are still open. All of it was seen on the built site
in Chromium, with emulated touches.

### Bugs

**3. A double click on "Next storm" answers a storm that comes back frozen.**

- Input: a window of 700 by 560, and the record
  `{"seed":11,"outcomes":[{"kind":"wrong_angle","level":1,"is_caught":true}],"looks_used":2}`, as
  after both looks and a reload. Double-click "Next storm" at (185, 280), with 0.1 seconds between
  the clicks.
- Right answer: the frozen storm is shown, and waits for a pick. README.md says that it "comes back
  frozen, to be answered as usual". The player pressed a button, and had no time to see the stones.
- What it did: the stage came under the pointer, and the verdict was "It got away". The cheat was
  shown, and a miss at level 3 was saved, which can't be undone.
- On a touch screen of 568 by 320, a double tap at (196, 160) saved the same miss, and one at
  (372, 160) saved a catch. It needs a stone to be near the point, which was so at 3 of the 10
  points tried in those two windows. It didn't happen where the card is beside the stage.

**4. After the browser's graphics are reset, the citadel is gone and the storm plays on.**

- Input: `{"seed":11}` at 900 by 600. Begin the watch, and while the hail falls, restart the
  browser's GPU process. That stands for a graphics driver's reset, or a phone that takes back its
  graphics memory, neither of which was tried. Here Chromium had `--enable-gpu
  --use-angle=swiftshader --enable-unsafe-swiftshader --ignore-gpu-blocklist
  --enable-gpu-rasterization`, and was sent the DevTools command `Browser.crashGpuProcess`.
- Right answer: the scene is back once the browser has restored the canvases, which it did within
  three seconds. SPEC.md says that the violation happens in clear view, and that needs the ice.
- What it did: the storm ran on to the freeze over an empty background, with no warning, and the
  look was spent. With no ice to see, every honest bounce is a turn in the air.
- At the freeze it's the whole stage. With `{"seed":11,"looks_used":1}`, watch to the freeze and
  reset the graphics. Ten seconds later there were no stones and no numbers on the stage, while the
  card asked "Which one cheated?" and the nine buttons were offered. A reload brought them back.

### For the owner to decide

- **Eight catches in a row can read "The hail has kept its secrets".** In the first watch, miss each
  kind once and then catch it twice. That's 6 points each, the same as catching each once and then
  missing it twice. It follows README.md, but the table under that headline says "2 of 3" four times.
- **With forced colors, as in Windows' high contrast, the reading has no bars.** The watch's dots
  and the levels' rungs vanish too. The figures beside the bars and rungs can still be read.
- **The shortcuts follow the letter, and not the key.** On a Russian layout, the N key did nothing.
- **In mid-replay a label can pass over the cheat,** in up to 0.6% of replays. On a phone, "the
  cheat" can also blink out, as at step 43 of `?storm=00000000000f43343c58f3b811` at 320 by 600.
  README.md promises room only when the replay ends, and that held.

### What else was tried, and held

- The replays of 8,000 new rounds, near and far, on stages 296, 366 and 876 pixels wide. Both paths
  were always in the picture, and a moved path always had its note. At the end, the paths and rings
  all had their labels, and no label covered the subject of any. No verdict panicked.
- Starting a storm from the foot of the page, in 550 mixes of window (256 to 1920 wide, 130 to 1080
  high), pixel ratio and default font (16 to 24 pixels). None was left waiting. Turning a phone in
  mid-storm.
- Double clicks or taps on a number, "See your reading", "Your reading" and "Start over", at eleven
  sizes. A held Enter, and a digit typed with Shift, as on a French keyboard.
- 1,283 random keys, clicks, resizes and reloads in two tabs that shared a record, one of them on a
  friend's link. There was no error, and no answer was lost or changed, or look given back.
- Leaving in mid-storm, answering in another tab, and coming Back to the cached page. Three storms
  on end with storage full. The page at /index.html, and a link with an empty code.
- Dealing a wrong angle calls none of the browser's own trigonometry, which could have made a link
  differ between browsers. No other browser was at hand to try.
