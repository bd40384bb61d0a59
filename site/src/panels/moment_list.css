h3 { font-size: 0.9rem }

.all-clear { padding: 1.5rem 1rem; border-radius: 10px; background: #4d9a5f26; font: italic 1.15rem var(--font-heading); text-align: center }

/* The list takes what room the yards leave beside them, and scrolls within that. */
.moments { flex: 1 1 0; min-height: 11rem; padding: 0; overflow-y: auto; list-style: none }

li { margin: 0 0 0.35rem; border-radius: 8px; background: #8881 }
li.chosen { background: #e0a02030 }
.lesson { display: grid; gap: 0.5rem; padding: 0 0.6rem 0.6rem }
.lesson p { margin: 0 }
.lesson button { scroll-margin-bottom: 0.6rem }

li > button { display: grid; grid-template-columns: auto 1fr; gap: 0 0.6rem; width: 100%; padding: 0.4rem 0.6rem; outline-offset: -2px; text-align: start }
time { grid-row: span 2; align-self: center; padding: 0.15rem 0.4rem; border-radius: 6px; background: var(--alarm); color: #fff; font-weight: 700 }
.turnback time { background: var(--turnback) }
.wrong-pen time { background: var(--wrong-pen) }
.over-limit time { background: var(--over-limit); color: var(--paper) }

@media (width < 64rem) {
  .moments { flex: none; min-height: 0; max-height: 18rem }
}
