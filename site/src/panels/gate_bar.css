.gate-bar { display: grid; grid-template-columns: repeat(4, 1fr) 2.5fr; gap: 0.5rem }

.gate {
  position: relative;
  display: grid;
  justify-content: stretch;
  gap: 0.1rem;
  padding: 0.7rem 0.75rem;
  border: 1px solid var(--edge);
  border-radius: 10px;
  background: var(--paper);
  text-align: start;
  touch-action: manipulation;
}
.gate > span { display: flex; align-items: center; gap: 0.4rem; font-size: 0.82rem; white-space: nowrap }
.gate strong { font: 700 1.2rem var(--font-heading) }
.gate :global(kbd) { color: inherit }
.gate[aria-pressed="true"] { border-color: transparent; background: var(--green); color: #fff }
.gate:disabled { opacity: 0.8 }
.gate:enabled:hover { filter: brightness(1.06) }

.sorting { border-color: transparent; color: #fff; transition: background 0.15s }
.for-ewe { background: var(--ewe) }
.for-lamb { background: var(--lamb) }

.gate > .next {
  position: absolute;
  inset: 0.3rem 0.3rem 0.3rem auto;
  flex-direction: column;
  justify-content: center;
  gap: 0;
  width: 5.6rem;
  border-radius: 7px;
  background: #0004;
  font-weight: 600;
}
.gate > .wrong-way { background: #ffd23e; color: #30230a }
.small-sheep { width: 3.6rem; height: auto }

@container (width < 47rem) {
  .gate :global(kbd) { display: none }
}

@container (width < 37rem) {
  .gate-bar { grid-template-columns: repeat(4, 1fr); gap: 0.3rem }
  .gate { padding: 0.35rem 0.4rem }
  .gate > span { font-size: 0.75rem }
  .sorting { grid-area: 1 / 1 / 2 / -1; padding: 0.7rem }
}

@container (width < 19rem) {
  .gate-bar { grid-template-columns: 1fr 1fr }
}
