/*
The page has four layouts, which this file chooses by the window.

  Wide     64rem or wider           The panel is beside the yards, and the controls under them.
  Small    narrower, and landscape  The same, but the yards shrink to fit the window's height.
  Upright  narrower, and portrait   The panel is under the controls, and scrolls behind them.
  Short    under 32rem high, and    The controls and the panel are both beside the yards. This
           landscape                overrides Wide and Small.

Six other sheets adjust their own parts. A query can't use a variable, so 64rem and 32rem are
written out in each, and windows.tests tries the windows on both sides of them.

  panels/moment_list.css  Under 64rem wide, the list has a height of its own.
  panels/practice.css     In Small, or under 32rem high, the comparison is set smaller.
  panels/progress.css     Under 44rem wide or 32rem high, the heading and the hints go.
  panels/timeline.css     Under 32rem high, the chart has its own row. If the controls are under
                          37rem wide, "Take over from here" does.
  panels/gate_bar.css     If the controls are under 47rem wide, the keys go. Under 37rem the sorting
                          gate has its own row, and under 19rem the other gates are two to a row.
  scene/signs.css         If the picture is under 36rem wide, the signs grow.
*/

/*
The page is only as wide as lets the yards and their buttons fit the window's height. app.stet sets
--picture-shape, which is the picture's width divided by its height.
*/
main {
  --panel-width: 21rem;
  --least-panel-width: 15rem;

  /* The panel, the gap before it and the page's padding. */
  --beside-the-yards: calc(var(--panel-width) + 3rem);

  /* The heading, the controls and the gaps between them. */
  --above-and-below: 11rem;

  display: flex;
  flex-direction: column;
  gap: 0.9rem;
  max-width: max(60rem, (100dvh - var(--above-and-below)) * var(--picture-shape) + var(--beside-the-yards));
  margin-inline: auto;
  padding: 0.9rem 1rem 3rem;
  outline: none;
}

#top { position: absolute; top: 0 }

header { display: flex; align-items: baseline; gap: 1rem }
header > * { margin: 0 }
header p { font: italic 1.05rem var(--font-heading) }
h1 { font-size: clamp(1.25rem, 4vw, 1.9rem) }

/* The yards stay in sight while she scrolls to a button in the panel. */
.work { display: grid; grid-template-columns: minmax(0, 1fr) var(--panel-width); gap: inherit }
.stage { position: sticky; top: 0.5rem; display: grid; align-self: start; gap: 0.6rem }
#picture { position: relative; scroll-margin-top: 0.5rem }
#picture, .controls { container-type: inline-size }

.records { display: flex; flex-wrap: wrap; gap: inherit }
.records > :global(section) { flex: 1 1 20rem; min-width: 0 }

/* It's south of the race, clear of the counts. A margin goes by the width, as the picture does. */
.paused {
  position: absolute;
  top: 0;
  left: 46%;
  translate: -50%;
  margin-top: 39%;
  padding: 0.2em 0.8em;
  border-radius: 12px;
  background: #2a251edd;
  color: #fff;
  font: 700 clamp(1.1rem, 3vw, 2rem) var(--font-heading);
}

.practice {
  position: absolute;
  top: 0;
  left: 0;
  z-index: 1;
  margin: 0;
  padding: 0.15em 0.8em;
  border-radius: 12px 0;
  background: var(--green);
  color: #fff;
  font: 700 clamp(0.75rem, 1.6vw, 1.1rem) / 1.2 var(--font-heading);
  pointer-events: none;
}

@media (width < 64rem) {
  main { gap: 0.5rem; padding: 0.5rem 0.5rem 2rem }
}

/* Small */
@media (width < 64rem) and (orientation: landscape) {
  .work {
    /* The gates may take two rows here, so they get more room. */
    --above-and-below: 12rem;

    grid-template-columns:
      minmax(0, calc((100dvh - var(--above-and-below)) * var(--picture-shape)))
      minmax(max(var(--least-panel-width), 32vw), 1fr);
  }
}

/* Upright */
@media (width < 64rem) and (orientation: portrait) {
  main {
    /* At this width, the yards get 42% of the window's height. */
    --most-width: 75dvh;

    /* Two rows of gates, and the gaps round them. */
    --controls-height: 8rem;

    max-width: var(--most-width);
  }
  .work { display: contents }
  #picture { scroll-margin-top: 0 }
  .stage { top: 0; z-index: 5; align-self: stretch; padding-bottom: 0.3rem; background: var(--ground) }

  /* A button that's scrolled to, as by Tab, stops short of going behind the yards and the controls. */
  aside :global(button) {
    scroll-margin-top: calc(min(100vw, var(--most-width)) / var(--picture-shape) + var(--controls-height));
  }
}

/* Short. A phone on its side has no room under the yards, so the gates go beside them. */
@media (height < 32rem) and (orientation: landscape) {
  main { gap: 0.5rem; padding: 0.5rem }
  .work {
    /* There's only the page's padding. */
    --above-and-below: 1rem;

    grid-template:
      auto 1fr /
      minmax(0, calc((100dvh - var(--above-and-below)) * var(--picture-shape)))
      minmax(var(--least-panel-width), 1fr);
    order: -1;
  }
  .stage { display: contents }
  #picture { position: sticky; top: 0.5rem; grid-row: 1 / 3; align-self: start }
}
