.app { display: grid; grid-template: auto minmax(0, 1fr) / minmax(0, 1fr); height: 100dvh }

header {
  display: flex;
  flex-wrap: wrap;
  gap: 0 1.5rem;
  align-items: center;
  justify-content: space-between;
  min-height: 3.5rem;
  padding: 0 1.25rem;
  border-bottom: 1px solid var(--border);
}

h1 { display: flex; gap: 0.5rem; align-items: center; margin: 0; font-size: 1.3rem }

.toolbar { display: flex; gap: 0.25rem }

.workbench { display: grid; grid-template: minmax(0, 1fr) / 22rem minmax(0, 1fr) 24rem; height: 100% }
.workbench > :global(.panel) { overflow-y: auto }
