section { outline: none }
ol { display: grid; gap: 0.2rem; margin: 0; padding: 0; list-style: none; outline: none }

.guide-row {
  display: grid;
  grid-template-columns: auto minmax(0, 1fr);
  gap: 0.6rem;
  align-items: start;
  width: 100%;
  padding: 0.35rem 0.4rem;
  border-radius: var(--radius);
  text-align: start;
}

.guide-row:hover { background: var(--muted) }
.guide-row > :last-child { display: grid; line-height: 1.3 }
.guide-row[aria-pressed="true"] > .badge { background: var(--selection); color: white }
.words { font: 1.08rem/1.3 var(--font-heading); overflow-wrap: anywhere }
.held { justify-self: start; margin-block: 0.1rem }
.release-all { justify-self: start }
