@import "stet/look";

:root {
  --font-size: 14px;
  --font-heading: "Iowan Old Style", Palatino, Georgia, serif;
  --cream: #f3e9d6;
  --faded: #c3b9aa;
  --ink: #15141b;
  --edge: 16px;
}

html, body { height: 100%; margin: 0; overflow: hidden; background: var(--ink); }
main { color: var(--cream); font-variant-numeric: tabular-nums; }
canvas { position: fixed; inset: 0; width: 100%; height: 100%; touch-action: none; cursor: crosshair; }

.panel {
  background: #15141bdd;
  border: 1px solid #f3e9d61f;
  border-radius: 14px;
  box-shadow: 0 6px 24px #0006;
}
.panel button[aria-pressed="true"] { color: var(--ink); background: var(--cream); }
.notice { position: fixed; top: 45%; left: 50%; translate: -50%; padding: 1rem 1.5rem; }

.title { position: fixed; top: var(--edge); left: 20px; pointer-events: none; text-shadow: 0 1px 6px #000; transition: opacity .4s; }
.title h1 { margin: 0; font-size: 25px; font-weight: 500; }
.title p { width: 250px; margin: 4px 0 0; font-size: 13px; line-height: 1.4; }

.title.faded { opacity: 0; }

/* The tools */
.toolbar {
  position: fixed;
  inset: auto 8px 12px;
  display: grid;
  grid-template-columns: 100%;
  justify-items: center;
  gap: 6px;
  pointer-events: none;
}
.hint { margin: 0; padding: 3px 12px; border-radius: 12px; background: #15141bb8; font-size: 13px; text-align: center; }
.tools { display: flex; max-width: 100%; gap: 2px; padding: 5px; pointer-events: auto; }
.tools button { border-radius: 10px; }

.zoom { position: fixed; right: 6px; bottom: 6px; width: 140px; }

.brush { position: fixed; aspect-ratio: 1; translate: -50% -50%; border: 1px solid #fff9; border-radius: 50%; pointer-events: none; }
.thermometer { position: absolute; bottom: calc(100% + 6px); left: 50%; translate: -50%; padding: 1px 8px; border-radius: 10px; background: #15141bdd; font-size: 12px; white-space: nowrap; }

.settings { position: fixed; top: var(--edge); right: var(--edge); display: flex; align-items: center; gap: 2px; padding: 5px; }
.settings button { flex: none; border-radius: 10px; }
.settings .springs { flex: 0 1 auto; min-width: 0; margin-right: 4px; }
.springs span { overflow: hidden; text-overflow: ellipsis; white-space: nowrap; }
.settings label { flex: none; margin: 0 8px; }

/* The key to the species */
.legend { position: fixed; bottom: 12px; left: var(--edge); width: 184px; padding: 12px 14px; font-size: 13px; }
.legend h2 { display: flex; justify-content: space-between; margin: 0 0 6px; color: var(--faded); font: 11px var(--font-sans); letter-spacing: 0; }
.legend ul { display: grid; gap: 5px; margin: 0; padding: 0; }
.legend li { display: grid; grid-template-columns: 52px auto 1fr; margin: 0; }
.legend .count { color: var(--faded); text-align: right; }
.legend .bar { grid-column: 1 / -1; min-width: 3px; height: 3px; border-radius: 2px; background: currentColor; }
.legend p { min-height: 3lh; margin: 10px 0 0; color: var(--faded); font-size: 12px; line-height: 1.35; }
.legend strong { color: var(--cream); }

/* A chart's scales */
.axes { display: grid; grid-template-columns: auto minmax(0, 1fr); gap: 2px 5px; }
.axes svg { display: block; width: 100%; border-radius: 3px; background: #0005; }
.axes > span { display: flex; justify-content: space-between; color: var(--faded); font-size: 10px; line-height: 1; white-space: nowrap; }
.axes .down { flex-direction: column; text-align: right; }
.axes .across { grid-column: 2; }

/* The followed cell */
.notebook { position: fixed; top: 72px; right: var(--edge); width: 300px; max-height: calc(100% - 150px); overflow-y: auto; padding: 10px 16px 14px; font-size: 13px; }
.notebook header { display: flex; align-items: center; gap: 2px; margin-right: -10px; }
.notebook header button:not(.icon) { padding-inline: 6px; }
.notebook h2 { flex: 1; margin: 0; font-size: 17px; font-weight: 500; line-height: 1.1; }
.notebook dl { display: grid; grid-template-columns: 1fr auto; gap: 3px 8px; margin: 10px 0 0; }
.notebook dt { margin: 0; color: var(--faded); font: inherit; }
.notebook dd { margin: 0; text-align: right; }
.notebook dt[class]::before { content: ""; display: inline-block; width: 16px; height: 3px; margin-right: 7px; border-radius: 4px; vertical-align: middle; }
.notebook dt.improving::before { background: #ffe9a3; }
.notebook dt.otherwise::before { background: #7f9cff; }
.notebook dt.tumbles::before { width: 8px; height: 8px; margin: 0 11px 0 4px; background: white; }
.feeling { height: 2.8em; margin: 6px 0; font-size: 14px; line-height: 1.4; }
.racing { margin: 0; }
.crowded { margin: 10px 0 0; }
.division { margin: 10px 0 0; padding-top: 8px; border-top: 1px solid #f3e9d61f; }
.chart svg { height: 90px; }
.chart rect { fill: currentColor; opacity: .5; }
.chart polyline { fill: none; stroke: var(--cream); stroke-width: 1.5px; stroke-linejoin: round; vector-effect: non-scaling-stroke; }

/* The race. It's over the land to the west, so that the whole pool stays in view. */
.race { position: fixed; top: var(--edge); left: var(--edge); width: 244px; max-height: calc(100% - 112px); overflow-y: auto; padding: 8px 12px 10px; font-size: 12px; }
.race header { display: flex; align-items: center; gap: 4px; margin-right: -6px; }
.race h2 { flex: 1; margin: 0; font-size: 19px; font-weight: 500; }
.race p { margin: 6px 0 0; }
.race .heading { display: flex; flex-wrap: wrap; justify-content: space-between; gap: 0 8px; }
.race :is(.standings, .results) { margin-top: 4px; border: 0; border-radius: 0; background: none; }
.race table { font-size: inherit; }
.race table :is(th, td) { height: auto; padding: 3px 0 3px 6px; background: none; color: inherit; line-height: 1.15; white-space: normal; }
.race table :is(th, td):first-child { padding-left: 0; }
.race table th { color: var(--faded); font-size: 10px; vertical-align: bottom; }
.race table td:not(:first-child), .race .results td { white-space: nowrap; }
.progress { margin-top: 10px; }
.progress svg { height: 92px; overflow: visible; }
.progress :is(line, polyline) { fill: none; stroke: var(--team, #f3e9d626); stroke-linejoin: round; vector-effect: non-scaling-stroke; }
.progress polyline { stroke-width: 2px; }
.progress .without_memory { stroke-dasharray: 4 2; }

/* racers.stet draws the same two marks. */
.with_memory { --team: #ffffff; }
.without_memory { --team: #ff7ad9; }
.team { display: inline-flex; align-items: center; gap: 5px; }
.team::before { content: ""; flex: none; width: 9px; height: 9px; background: var(--team); }
.team.with_memory::before { border-radius: 50%; }
.team.without_memory::before { clip-path: polygon(50% 0, 100% 100%, 0 100%, 50% 0, 50% 42%, 29% 83%, 71% 83%, 50% 42%); }
main:has(.race) .title { display: none; }

.guide { width: min(600px, 100vw - 24px); max-width: none; }
.guide h2 { font: 500 24px var(--font-heading); outline: none; }
.guide p { color: inherit; }
.guide h3 { font-size: 17px; }
.guide dl.shortcuts { display: grid; grid-template-columns: 1fr 1fr; gap: 0 32px; }

/* The legend gives way where there's no room for it below the race. */
@media (min-width: 761px) and (max-height: 710px), (760px < width <= 1000px) and (max-height: 800px) {
  main:has(.race) .legend { display: none; }
}

@media (max-width: 1060px) {
  .tools { gap: 0; }
  .tools button { gap: 4px; padding-inline: 7px; }
}

@media (max-width: 1000px) {
  .legend { bottom: 104px; }
}

@media (max-width: 760px) {
  .title h1 { font-size: 19px; }
  .title p, .zoom { display: none; }
  .settings { inset: 50px 8px auto; justify-content: space-between; gap: 0; }
  .settings label { margin: 0 2px; font-size: 12px; }

  /* The notebook stops 40px short of the middle, since the view lags behind the followed cell. */
  main:has(.notebook) .title { display: none; }
  main:has(.notebook, .race) .settings { top: 8px; }
  .notebook, .race { inset: 58px 8px auto; width: auto; max-height: calc(50% - 98px); background: var(--ink); }

  /* The race's panel stops at about the top of the pool, if there's that much room above it. */
  .race { max-height: min(50% - 98px, max(150px, 50% - 58px - 27vw)); }
  main:has(.notebook) .race { display: none; }
  .progress svg { height: 64px; }
  .feeling { height: auto; font-size: 13px; }
  .chart svg { height: clamp(24px, 10vh - 32px, 44px); }
  .legend { inset: auto 8px 130px; width: auto; padding: 6px 10px; font-size: 11px; text-align: center; pointer-events: none; }
  .legend ul { display: flex; justify-content: space-between; }
  .legend li { grid-template-columns: none; }
  .legend :is(h2, .count, .bar) { display: none; }
  .legend p { min-height: 0; margin-top: 2px; font-size: 11px; }
  .tools button { flex: 0 1 auto; flex-direction: column; gap: 2px; width: 47px; min-width: 0; height: 50px; padding: 0; font-size: 11px; }
}

/* The spring's name wraps, and then a touch screen's wider icons give way to its longest word. */
@media (max-width: 380px), (max-width: 440px) and (pointer: coarse) {
  .settings .icon { flex-shrink: 1; min-width: 32px; }
  .settings .springs { flex-shrink: 1000; gap: 2px; min-width: min-content; margin-right: 0; padding-inline: 7px 4px; font-size: 12px; }
  .springs span { line-height: 1.15; text-align: left; white-space: normal; }
}

/* On a phone on its side, the panels go to the left and right, and leave the middle to the pool. */
@media (max-height: 500px) and (orientation: landscape) {
  .title { display: none; }
  .settings { inset: 8px 8px auto auto; }
  .notebook { inset: 58px 8px auto auto; width: min(300px, 50% - 36px); max-height: calc(100% - 136px); }
  .race { inset: 58px auto auto 8px; width: min(244px, 50% - 52px); max-height: calc(100% - 166px); }
  main:has(.notebook) .race, main:has(.race):not(:has(.notebook)) .legend { display: none; }
  .progress svg { height: 64px; }
  .feeling { height: 2.8em; font-size: 13px; }
  .chart svg { height: 44px; }
  .legend { inset: 8px auto auto 8px; width: 116px; padding: 6px 10px; font-size: 11px; text-align: left; pointer-events: none; }
  .legend ul { display: grid; justify-content: normal; gap: 0; }
  .legend li { grid-template-columns: 1fr auto; }
  .legend :is(h2, .count, .bar) { display: none; }
  .legend p { margin-top: 4px; font-size: 11px; }
}
