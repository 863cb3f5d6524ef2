@import "stet/look";

@palette { color: #1f5c4a; gray: warm }

:root {
  --radius: 6px;
  --font-size: 14px;
  --font-heading: "Iowan Old Style", "Palatino Linotype", Palatino, Georgia, "Liberation Serif", serif;
  --paper: light-dark(#faf7f1, #191b19);
  --velvet: #10261f;
  --brass: #d8b878;
}

body { background: var(--paper) }

h1, h2 { font-weight: 500 }

.panel {
  display: flex;
  flex-direction: column;
  gap: 1.5rem;
  padding: 1.25rem;
  min-width: 0;
}

.panel section { display: grid; gap: 0.7rem; grid-template-columns: minmax(0, 1fr) }
.panel h2 { font-size: 1.3rem; margin: 0 }
.panel p { margin: 0 }

.velvet {
  display: grid;
  place-items: center;
  overflow: hidden;
  color: #dfe9e2;
  background: radial-gradient(circle at 50% 42%, #234a3d, var(--velvet) 72%);
}
