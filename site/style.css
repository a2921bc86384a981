@import "stet/look";

@palette { color: #6cc4ff; gray: cool }

:root {
  --radius: 10px;
  --font-size: 15px;
  --font-heading: "Iowan Old Style", "Palatino Linotype", Palatino, Georgia, "Liberation Serif", serif;
  --night: #060c1f;
  --panel: #0e1a38;
  --line: #24385f;
  --honest: #6ff0c4;
  --false: #ff8a7a;
  --lamp: #ffd98a;
}

html { background: radial-gradient(120% 80% at 40% 0%, #0e1c42, var(--night) 70%) fixed var(--night) }
body { background: none }
h1, h2 { font-family: var(--font-heading); letter-spacing: 0 }

/* The look's dark grays are tinted to match the night. */
.game {
  --background: var(--night);
  --card: var(--panel);
  --popover: var(--panel);
  --muted: #13224a;
  --secondary: #1a2d58;
  --accent: #243c72;
  --border: var(--line);
  --muted-foreground: #a3b6d9;
}

/* The stage is as large as it can be while all of it, and the strip under it, fit in the window. */
.game {
  --side: 21.5rem;
  --stage-width: max(20rem, (100dvh - 8.5rem) * 4 / 3);
  max-width: calc(var(--stage-width) + var(--side) + 3.75rem);
  margin-inline: auto;
  padding: 0 1.25rem 0.5rem;
  background: none;
  outline: none;
}

.game > header { display: flex; align-items: center; gap: 1rem; min-height: 4rem }
.game > header h1 { flex: 1; margin: 0; font-size: 1.65rem; font-weight: 500 }

.game > main {
  display: grid;
  grid-template-columns: minmax(0, 1fr) var(--side);
  gap: 1.25rem;
  align-items: start;
}

aside { display: grid; gap: 1rem }

.stage {
  position: relative;
  aspect-ratio: 4 / 3;
  overflow: hidden;
  border-radius: 14px;
  background: var(--night);
  box-shadow: 0 0 0 1px var(--line);
}

.stage canvas { position: absolute; inset: 0; width: 100%; height: 100% }
.hunting .stage { cursor: crosshair }

/* While the hail falls, a finger that slips mustn't scroll the storm away. */
.stage.falling { touch-action: none }

/* No notice may lie over the stage, or the numbers under it, until the storm has been answered.
   Stet puts #notices after the page, or else in a dialog that's open. */
.hunting :is(.toasts, .floating-panel, #notices), .hunting ~ #notices { visibility: hidden }

/* This covers the screen, and has its words at the foot. Its view gives it its place and size. */
.waiting {
  position: fixed;
  z-index: 1;
  top: 0;
  left: 0;
  display: flex;
  align-items: end;
  justify-content: center;
  padding: 0.75rem;
  transform-origin: top left;
  pointer-events: none;
}

.waiting > * {
  max-width: 100%;
  height: auto;
  min-height: 2.75rem;
  white-space: normal;
  box-shadow: 0 0 1.5rem 0.5rem var(--night);
  pointer-events: auto;
}

.waiting p {
  margin: 0;
  padding: 0.6rem 1rem;
  border: 1px solid var(--line);
  border-radius: var(--radius);
  background: var(--panel);
  color: var(--lamp);
  text-align: center;
}

.controls { display: flex; align-items: center; justify-content: center; gap: 0.6rem; height: 4rem }
.controls p { margin: 0; text-align: center }
.controls progress { width: 100%; height: 4px; opacity: 0.6 }
.controls input { flex: 1; min-width: 0 }
.controls .play { width: 6.25rem }
.controls .zoom { width: 7.5rem; white-space: nowrap }

/* A wide window has a narrow stage if it's short. */
.controls { container-type: inline-size }
@container (width < 26rem) { .controls .wide-only { display: none } }

.lineup { display: grid; grid-template-columns: repeat(9, minmax(0, 2.75rem)); gap: min(0.6rem, 1vw) }
.lineup button { min-width: 0; height: 2.75rem; padding: 0; font-size: 1.05rem; font-weight: 700 }

/* Its height is fixed, so that its button stays under the pointer from one storm to the next. */
.prompt {
  display: flex;
  flex-direction: column;
  justify-content: space-between;
  gap: 1.25rem;
  min-height: 19.5rem;
  padding: 1.1rem 1.25rem 1.25rem;
  border: 1px solid var(--line);
  border-radius: 14px;
  background: var(--panel);
}

.prompt h2 { margin: 0; font-size: 1.6rem; font-weight: 500 }
.prompt p { margin: 0.55rem 0 0; line-height: 1.45 }
.prompt .remark { color: var(--lamp) }
.prompt footer { position: relative; display: flex; justify-content: end; gap: 0.6rem }
.prompt footer button { flex: 1; height: 2.75rem; padding-inline: 0.5rem; font-size: 1rem }
.prompt footer .copy { flex: 0 1 7rem }

/* Whether the link was copied is said in the gap above the buttons, so that they don't move. */
.prompt footer small { position: absolute; right: 0; bottom: 100%; font-size: 0.85rem; line-height: 1.25rem }

.watch { display: flex; align-items: center; gap: 0.75rem; color: var(--muted-foreground); white-space: nowrap }
.dots { display: flex; gap: 5px }
.dots span { width: 11px; height: 11px; border-radius: 50%; background: var(--secondary) }
.dots .hit { background: var(--honest) }
.dots .miss { border: 2px solid var(--false); background: none }

.senses ul { display: grid; gap: 0.85rem; margin: 0; padding: 0; list-style: none }
.senses li { display: grid; grid-template-columns: auto 1fr auto; align-items: center; gap: 0.75rem; margin: 0 }
.senses strong { font-weight: 600 }
.senses small { display: block; color: var(--muted-foreground) }

/* The rungs shrink from left to right, as the violations do. */
.rungs { display: flex; gap: 3px; height: 9px; margin-block: 3px; clip-path: polygon(0 0, 100% 72%, 100% 100%, 0 100%) }
.rungs span { flex: 1; background: var(--accent); transition: background 0.4s }
.rungs .reached { background: var(--lamp) }

.sketch { width: 3.4rem; padding: 4px; border-radius: 10px; background: var(--panel); fill: none }
.sketch path { stroke: #dcecff; stroke-width: 1.8; stroke-linecap: round; stroke-linejoin: round }
.sketch .ice { stroke: #5f8fd0; stroke-width: 2.5 }
.sketch .honest { stroke: var(--honest); stroke-dasharray: 1.5 3.5 }
.sketch .false { stroke: var(--false); stroke-width: 2.2 }

.senses footer { display: flex; align-items: center; justify-content: space-between; margin-top: 0.9rem }

.keys { display: flex; justify-content: space-between; margin: 0; color: var(--muted-foreground); font-size: 0.85rem }

.report { width: min(54rem, 100vw - 1.5rem); max-width: none }
.report .eyebrow { margin: 0; color: var(--lamp); font-size: 0.8rem; letter-spacing: 0.08em; text-transform: uppercase }
.report h2 { margin: 0.3rem 0 0.5rem; font-size: 1.9rem; font-weight: 500; line-height: 1.15; outline: none }
.report footer { display: flex; flex-wrap: wrap; justify-content: end; gap: 0.6rem; margin-top: 1.25rem }
.report td { vertical-align: middle }
.report :is(.kind, .subtlest) { white-space: normal }
.report .kind { display: flex; align-items: center; gap: 0.6rem }
.report .sketch { flex: none; width: 2.9rem }
.report .level { color: var(--lamp); font-size: 1.25rem }
.report .caution { margin: 0.4rem 0 0 }
.report .scoring { margin: 0 0 0.75rem }

/* The rows share their columns, so that every bar has the same start and the same scale. */
.bars { display: grid; grid-template-columns: auto 1fr auto; gap: 0.5rem 0.9rem; margin: 1rem 0; padding: 0; list-style: none }
.bars li { display: grid; grid-column: 1 / -1; grid-template-columns: subgrid; align-items: center; margin: 0 }
.bars li > :last-child { color: var(--muted-foreground); text-align: end }
.bars strong { color: var(--lamp); font-variant-numeric: tabular-nums }
.bars .track { height: 0.8rem; overflow: hidden; border-radius: 4px; background: var(--secondary) }
.bars .bar { display: block; height: 100%; background: var(--lamp) }

/* A phone shows the longest headline and all four bars without scrolling. */
@media (max-width: 30rem), (max-height: 30rem) {
  .report { padding: 1rem }
  .report h2 { font-size: 1.45rem }
  .bars { row-gap: 0.3rem; margin-block: 0.7rem }
}

@media (max-width: 30rem) {
  .bars li { row-gap: 0 }
  .bars .name { grid-column: 1 / 3 }
  .bars .track { grid-area: 2 / 1 / 3 / -1; height: 0.6rem }
}

.staircase { display: inline-block; vertical-align: middle; width: 7.5rem; fill: none }
.staircase polyline { stroke: #5f8fd0; stroke-width: 1.5 }
.staircase circle { fill: var(--panel); stroke: var(--false); stroke-width: 1.6 }
.staircase .hit { fill: var(--honest); stroke: var(--honest) }

.caught { color: var(--honest) }
.missed { color: var(--false) }

/* The side panel goes under the stage wherever it would squeeze it below its least width. */
@media (max-width: 52rem) and (orientation: portrait),
  (max-width: 45.25rem) and (height > 30rem),
  (max-width: 39.75rem) {
  .game { max-width: calc(var(--stage-width) + 1.5rem); padding: 0 0.75rem 1.5rem }
  .game > header { flex-wrap: wrap; gap: 0 0.5rem; padding-block: 0.5rem }
  .game > header h1 { font-size: 1.3rem }
  .game > main { grid-template-columns: minmax(0, 1fr); gap: 0 }
  .watch { order: 1; width: 100%; justify-content: space-between; font-size: 0.85rem }
  .dots { gap: 3px }
  .dots span { width: 9px; height: 9px }

  /* The longest verdict leaves the buttons in a window of 390 by 660. */
  .prompt { min-height: 16.5rem; padding-block: 0.7rem 1rem }
  .prompt p { margin-top: 0.35rem; line-height: 1.35 }
}

/* On a phone that's held sideways, the header scrolls away and leaves its room to the stage. */
@media (max-height: 30rem) and (orientation: landscape) {
  .game { --side: 18rem; --stage-width: max(18rem, (100dvh - 4.25rem) * 4 / 3) }
  .game > header { min-height: 2.75rem }
  .game > header h1 { font-size: 1.2rem }
  .prompt { min-height: 18rem }
}
