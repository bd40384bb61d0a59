/* The page is only as wide as lets the yards and their buttons fit the window's height. */
main {
  display: flex;
  flex-direction: column;
  gap: 0.9rem;
  max-width: max(60rem, (100dvh - 11rem) * 1.8 + 24rem);
  margin-inline: auto;
  padding: 0.9rem 1rem 3rem;
  outline: none;
}

#top { position: absolute; top: 0 }

header { display: flex; align-items: baseline; gap: 1rem }
header > * { margin: 0 }
header p { font: italic 1.05rem var(--font-heading) }
h1 { font-size: clamp(1.25rem, 4vw, 1.9rem) }

/* The yards stay in sight while she scrolls to a button in the panel. */
.work { display: grid; grid-template-columns: minmax(0, 1fr) 21rem; gap: inherit }
.stage { position: sticky; top: 0.5rem; display: grid; align-self: start; gap: 0.6rem }
#picture { position: relative; scroll-margin-top: 0.5rem }
#picture, .controls { container-type: inline-size }

.records { display: flex; flex-wrap: wrap; gap: inherit }
.records > :global(section) { flex: 1 1 20rem; min-width: 0 }

/* It's south of the race, clear of the counts. A margin goes by the width, as the picture does. */
.paused {
  position: absolute;
  top: 0;
  left: 46%;
  translate: -50%;
  margin-top: 39%;
  padding: 0.2em 0.8em;
  border-radius: 12px;
  background: #2a251edd;
  color: #fff;
  font: 700 clamp(1.1rem, 3vw, 2rem) var(--font-heading);
}

.practice {
  position: absolute;
  top: 0;
  left: 0;
  z-index: 1;
  margin: 0;
  padding: 0.15em 0.8em;
  border-radius: 12px 0;
  background: #17605a;
  color: #fff;
  font: 700 clamp(0.75rem, 1.6vw, 1.1rem) / 1.2 var(--font-heading);
  pointer-events: none;
}

@media (width < 64rem) {
  main { gap: 0.5rem; padding: 0.5rem 0.5rem 2rem }
}

/* In a small window, the yards leave room for the heading above them and the gates below. */
@media (width < 64rem) and (orientation: landscape) {
  .work { grid-template-columns: minmax(0, calc((100dvh - 12rem) * 1.8)) minmax(max(15rem, 32vw), 1fr) }
}

/* In an upright one, the panel goes under the yards, which get up to 42% of the height. */
@media (width < 64rem) and (orientation: portrait) {
  main { max-width: 75dvh }
  .work { display: contents }
  #picture { scroll-margin-top: 0 }
  .stage { top: 0; z-index: 5; align-self: stretch; padding-bottom: 0.3rem; background: var(--ground) }

  /* A button that's scrolled to, as by Tab, stops short of going behind them. */
  aside :global(button) { scroll-margin-top: calc(min(100vw, 75dvh) / 1.8 + 8rem) }
}

/* A phone on its side has no room under the yards, so the gates go beside them. */
@media (height < 32rem) and (orientation: landscape) {
  main { gap: 0.5rem; padding: 0.5rem }
  .work { grid-template: auto 1fr / minmax(0, calc((100dvh - 1rem) * 1.8)) minmax(15rem, 1fr); order: -1 }
  .stage { display: contents }
  #picture { position: sticky; top: 0.5rem; grid-row: 1 / 3; align-self: start }
}
