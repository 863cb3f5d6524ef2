@import "stet/look";

@palette { color: #1f5c4a; gray: warm }

:root {
  --radius: 6px;
  --font-size: 14px;
  --font-heading: "Iowan Old Style", "Palatino Linotype", Palatino, Georgia, "Liberation Serif", serif;
  --velvet: #10261f;
  --selection: #1763c6;
}

h1, h2 { font-family: var(--font-heading); font-weight: 500 }

.panel {
  display: flex;
  flex-direction: column;
  gap: 1.5rem;
  padding: 1.25rem;
  min-width: 0;
}

.panel section { display: grid; gap: 0.7rem; grid-template-columns: minmax(0, 1fr) }
.panel h2 { font-size: 1.3rem; margin: 0 }
.panel p { margin: 0 }

.adders { display: flex; flex-wrap: wrap; gap: 0.3rem }
.adders button { gap: 0.15rem; padding-inline: 0.35rem 0.5rem }

.fields { display: grid; grid-template-columns: repeat(2, minmax(0, 1fr)); gap: 0.6rem; align-items: start }
.fields input, .fields select { width: 100%; min-width: 0 }

.inspector {
  padding: 0.75rem;
  border: 1px solid color-mix(in srgb, var(--selection) 45%, var(--border));
  border-radius: 10px;
  background: var(--card);
}

.inspector .remove { grid-column: 1 / -1; justify-self: start }

.velvet {
  overflow: hidden;
  color: #dfe9e2;
  background: radial-gradient(circle at 50% 42%, #234a3d, var(--velvet) 72%);
}

@media screen {
  .print-only { display: none }
}

@media print {
  :root, body { color-scheme: light; --background: white; background: white }
  .screen-only { display: none !important }
}
