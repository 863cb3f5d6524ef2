section { outline: none }

.chips { display: flex; flex-wrap: wrap; gap: 0.3rem }
.chips button { width: auto; padding: 0.15rem 0.6rem; border-radius: 1rem; background: var(--muted); font-size: 0.9rem }
.chips button[aria-pressed="true"] { background: var(--selection); color: white }

.ring { display: grid; gap: 0.35rem; font-weight: 500 }
.ring .row { --gap: 0.2rem; flex-wrap: nowrap }
.ring button { flex: 1; min-width: 0; padding-inline: 0 }
