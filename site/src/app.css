header {
  display: flex;
  flex-wrap: wrap;
  gap: 0 1.5rem;
  align-items: center;
  justify-content: space-between;
  padding: 0 1.25rem;
  border-bottom: 1px solid var(--border);
}

h1 { display: flex; gap: 0.5rem; align-items: center; margin: 0; font-size: 1.3rem; line-height: 3.5rem }

header :global([role="tablist"]) { align-self: stretch; margin: 0; border: 0; box-shadow: none }
header :global([role="tab"]) { height: auto; font-size: 1rem }

.toolbar { display: flex; gap: 0.25rem; align-items: center; justify-content: end }
.screen { margin: 0; padding: 0 }

.nothing { display: grid; gap: 1rem; justify-items: center; max-width: 30rem; margin: auto; padding: 5rem 1rem }

@media screen and (max-width: 40rem) {
  header { gap: 0; padding: 0 0.75rem }
  h1 { flex: 1; font-size: 1rem; line-height: 1.1; padding-block: 0.75rem }
  header :global([role="tablist"]) { order: 1; width: 100%; justify-content: space-between; min-height: 2.5rem }
  header :global([role="tab"]) { font-size: 0.95rem }
}

@media screen and (min-width: 70rem) {
  header { display: grid; grid-template-columns: 1fr auto 1fr }
}

@media screen and (min-width: 56rem) {
  .app { display: grid; grid-template: auto minmax(0, 1fr) / minmax(0, 1fr); height: 100dvh }
  .screen { height: 100%; overflow-y: auto }
}
