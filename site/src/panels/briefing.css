.segmented { display: flex; flex-wrap: wrap; width: 100% }
.segmented button { flex: auto; padding-inline: 0.4rem }

.mob { display: flex; flex-wrap: wrap; gap: 0.5rem; padding: 0; list-style: none }
.mob li { display: flex; flex: 1; align-items: center; gap: 0.4rem; margin: 0; padding: 0.4rem 0.5rem; border-radius: 8px; color: #33210e; font-weight: 700; white-space: nowrap }
.mob .ewe { background: #e3b88c }
.mob .lamb { background: #b4c7c0 }
.small-sheep { width: 3.4rem }

ol { display: grid; gap: 0.45rem; padding-inline-start: 1.2rem }
ol li { margin: 0 }
