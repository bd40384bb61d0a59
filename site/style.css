@import "stet/look";

/* This is --green. The build works out the palette, so it can't be given a variable. */
@palette { color: #17605a; gray: warm }

:root {
  --font-heading: "Iowan Old Style", "Palatino Linotype", Palatino, Charter, Georgia, serif;
  --green: #17605a;
  --ewe: #bd4a0b;
  --lamb: #1f6fc0;
  --alarm: #c23025;
  --turnback: #7b3fb0;
  --wrong-pen: #0b7a94;
  --over-limit: light-dark(#3d1410, #ffc9b8);
  --ground: light-dark(#f5eddc, #1e1a15);
  --paper: light-dark(#fffaf0, #2a251e);
  --edge: light-dark(#e2d5bb, #463e32);
}

html, body { background: var(--ground) }

.yards { display: block; width: 100%; border-radius: 12px; user-select: none }

.panel {
  display: flex;
  flex-direction: column;
  gap: 0.85rem;
  padding: 1rem;
  border: 1px solid var(--edge);
  border-radius: 12px;
  background: var(--paper);
}
.panel > * { margin: 0 }
h2 { font: 700 1.35rem var(--font-heading) }

.record { font-weight: 700 }

.actions { display: flex; flex-wrap: wrap; gap: 0.5rem; margin-top: auto }
.actions button { flex: auto }

.figures { display: flex; justify-content: space-between; gap: 0.5rem }
.figures div { display: block }
.figures dt { color: var(--muted-foreground); font-size: 0.8rem }
.figures dd { margin: 0; font: 700 1.45rem var(--font-heading); font-variant-numeric: tabular-nums }

.panel tr { --row-background: var(--paper) }
.panel :is(th, td) { background: var(--paper) }
.panel td .badge { margin-inline: 0.3rem 0 }
