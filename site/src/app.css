/* The page is only as wide as lets the yards and their buttons fit the window's height. */
main {
  display: grid;
  grid-template-columns: minmax(0, 1fr) 21rem;
  align-content: start;
  gap: 0.9rem;
  max-width: max(60rem, (100dvh - 11rem) * 1.8 + 24rem);
  margin-inline: auto;
  padding: 0.9rem 1rem 3rem;
  outline: none;
}

#top { position: absolute; top: 0 }

header { display: flex; grid-column: 1 / -1; align-items: baseline; gap: 1rem }
header > * { margin: 0 }
header p { font: italic 1.05rem var(--font-heading) }
h1 { font-size: clamp(1.25rem, 4vw, 1.9rem) }

.stage { position: relative; display: grid; align-content: start; gap: 0.6rem }

.records { display: flex; flex-wrap: wrap; grid-column: 1 / -1; gap: inherit }
.records > :global(section) { flex: 1 1 20rem; min-width: 0 }

/* It's south of the race, clear of the counts. A margin goes by the width, as the picture does. */
.paused {
  position: absolute;
  top: 0;
  left: 46%;
  translate: -50%;
  margin-top: 39%;
  padding: 0.2em 0.8em;
  border-radius: 12px;
  background: #2a251edd;
  color: #fff;
  font: 700 clamp(1.1rem, 3vw, 2rem) var(--font-heading);
}

.practice {
  position: absolute;
  top: 0;
  left: 0;
  z-index: 1;
  margin: 0;
  padding: 0.15em 0.8em;
  border-radius: 12px 0;
  background: #17605a;
  color: #fff;
  font: 700 clamp(0.75rem, 1.6vw, 1.1rem) / 1.2 var(--font-heading);
  pointer-events: none;
}

@media (width < 64rem) {
  main { grid-template-columns: minmax(0, 1fr); gap: 0.5rem; padding: 0.5rem 0.5rem 2rem }
}

/* On an upright phone, the yards stay in sight while she scrolls to a button. */
@media (width < 44rem) and (orientation: portrait) {
  main { display: flex; flex-direction: column }
  .stage { position: sticky; top: 0; z-index: 5; padding-bottom: 0.3rem; background: var(--ground) }
}

/* A phone on its side has no room under the yards, so the gates go beside them. */
@media (height < 32rem) and (orientation: landscape) {
  main { grid-template-columns: minmax(0, calc((100dvh - 1rem) * 1.8)) minmax(15rem, 1fr); gap: 0.5rem; padding: 0.5rem }
  header { grid-row: 3 }
  .stage { display: contents }
  .stage > :global(.yards) { position: sticky; top: 0.5rem; grid-row: 1 / 3 }
  .practice { position: fixed; top: 0.5rem; left: 0.5rem }
  .paused { position: fixed; top: 70dvh; left: 75dvh; margin: 0 }
}
