section { outline: none }
h2 label { font: inherit }
textarea { font: 1.2rem/1.4 var(--font-heading); min-height: 5.5rem; max-height: 16rem }

.lacking { display: grid; gap: 0.5rem }
.lacking ul { display: flex; flex-wrap: wrap; gap: 0.4rem; margin: 0; padding: 0; list-style: none }
.lacking li { padding: 0.1rem 0.5rem; border-radius: var(--radius); background: var(--card) }
.lacking b { font-size: 1.2rem }
.trouble, .released { overflow-wrap: anywhere }
.releases { display: flex; flex-wrap: wrap; gap: 0.4rem }
.releases button { height: auto; max-width: 100%; padding-block: 0.3rem; white-space: normal; overflow-wrap: anywhere }

.proposal {
  display: grid;
  grid-template-columns: 5.75rem minmax(0, 1fr);
  gap: 0.8rem;
  align-items: center;
  padding: 0.6rem;
  border: 1px solid var(--border);
  border-radius: 10px;
  background: var(--card);
  text-align: start;
}

.proposal:hover { border-color: var(--primary-text) }
.proposal[aria-pressed="true"] { border-color: var(--primary-text); box-shadow: 0 0 0 1px var(--primary-text) }
.proposal > span { display: grid; gap: 0.1rem }
.title { display: flex; flex-wrap: wrap; justify-content: space-between; column-gap: 0.5rem }
.heights { color: var(--primary-text); font-variant-numeric: tabular-nums }
.breaks { font: italic 0.9rem/1.25 var(--font-heading); overflow-wrap: anywhere }
