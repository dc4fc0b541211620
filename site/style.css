@import "stet/look";

:root {
  --font-size: 14px;
  --font-heading: "Iowan Old Style", Palatino, Georgia, serif;
  --cream: #f3e9d6;
  --faded: #c3b9aa;
  --ink: #15141b;
  --edge: 16px;
}

html, body { height: 100%; margin: 0; overflow: hidden; background: var(--ink); }
main { color: var(--cream); font-variant-numeric: tabular-nums; }
canvas { position: fixed; inset: 0; width: 100%; height: 100%; touch-action: none; cursor: crosshair; }

.panel {
  background: #15141bdd;
  border: 1px solid #f3e9d61f;
  border-radius: 14px;
  box-shadow: 0 6px 24px #0006;
}
.panel button[aria-pressed="true"] { color: var(--ink); background: var(--cream); }
.notice { position: fixed; top: 45%; left: 50%; translate: -50%; padding: 1rem 1.5rem; }

.title { position: fixed; top: var(--edge); left: 20px; pointer-events: none; text-shadow: 0 1px 6px #000; }
.title h1 { margin: 0; font-size: 25px; font-weight: 500; }
.title p { width: 250px; margin: 4px 0 0; font-size: 13px; line-height: 1.4; }

/* The tools */
.toolbar {
  position: fixed;
  inset: auto 8px 12px;
  display: grid;
  justify-items: center;
  gap: 6px;
  pointer-events: none;
}
.hint { margin: 0; padding: 3px 12px; border-radius: 12px; background: #15141bb8; font-size: 13px; text-align: center; }
.tools { display: flex; gap: 2px; padding: 5px; pointer-events: auto; }
.tools button { border-radius: 10px; }

.zoom { position: fixed; right: 6px; bottom: 6px; width: 140px; }

@media (max-width: 760px) {
  .title h1 { font-size: 19px; }
  .title p, .zoom { display: none; }
  .tools button { flex-direction: column; gap: 2px; width: 47px; height: 50px; padding: 0; font-size: 11px; }
}
