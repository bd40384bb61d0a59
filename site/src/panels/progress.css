.stress { --level: #4d9a5f }
.stress.rising { --level: #e0a020 }
.stress.over { --level: var(--alarm) }
.stress p { display: flex; justify-content: space-between; margin: 0 0 0.4rem; font-variant-numeric: tabular-nums }

.track { position: relative; height: 1.1rem; overflow: hidden; border-radius: 6px; background: var(--edge) }
.track div { position: absolute; inset-block: 0 }
.peak { background: #8886 }
.level { background: var(--level) }
.limit { right: 0; border-left: 2px solid var(--alarm); background: repeating-linear-gradient(135deg, #c2302533 0 4px, transparent 4px 8px) }

.boss { min-height: 7.5rem; padding: 0.7rem 0.9rem; border-radius: 12px 12px 12px 2px; background: light-dark(#f3e6c8, #3a3226) }
.boss small { color: var(--muted-foreground) }
.boss p { margin: 0.2rem 0 0; font: italic 1.15rem/1.3 var(--font-heading) }

.hints { display: grid; gap: 0.45rem; padding: 0; color: var(--muted-foreground); list-style: none }
.hints li { margin: 0 }

@media (width < 44rem), (height < 32rem) {
  h2, .hints { display: none }
  .stress p { font-size: 0.8rem }

  /* No advice is coming yet, so the room that's kept for it goes to "Start the clock". */
  .boss.waiting { min-height: 0 }
  .waiting small { display: none }
  .waiting p { margin: 0; font-size: 1rem }
}
