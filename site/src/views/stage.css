.stage { position: relative; display: grid; place-items: center; container-type: size; user-select: none }
.stage:focus-visible { outline: 2px solid var(--selection); outline-offset: -2px }
.mount { width: min(84cqw, 80cqh); touch-action: none }

.guide, .area-grip { cursor: grab }
.grip { stroke: transparent }
.guide:hover .free { opacity: 0.65 }
.guide.selected .free { stroke: #bfdcff; opacity: 0.8 }

.tag circle { fill: var(--velvet); opacity: 0.6 }
.selected .tag { display: none }
.tag text { fill: white; font: 600 13px var(--font-sans); text-anchor: middle }

.area-grip { stroke: var(--selection); stroke-linecap: round; stroke-linejoin: round; opacity: 0 }
.area-grip:hover { opacity: 0.15 }
.area-grip.selected { opacity: 0.3 }

.handle { cursor: crosshair; fill: var(--selection); stroke: white; stroke-width: 2.5 }
.handle .target { fill: transparent; stroke: none }

.free { stroke: white; opacity: 0.45 }

.blocked {
  stroke: #c0182c;
  stroke-width: 1.5px;
  stroke-dasharray: 3 3;
  vector-effect: non-scaling-stroke;
}

.legend {
  position: absolute;
  inset: auto auto 0.9rem 1rem;
  display: grid;
  gap: 0.2rem;
  margin: 0;
  padding: 0;
  font-size: 0.85rem;
  list-style: none;
  pointer-events: none;
}

.hint {
  position: absolute;
  inset: auto 1rem 0.9rem auto;
  max-width: min(13rem, 30%);
  margin: 0;
  font-size: 0.85rem;
  text-align: end;
  pointer-events: none;
}

.legend li::before { content: ""; display: inline-block; width: 1.3rem; margin-right: 0.5rem; vertical-align: middle }
.is-free::before { height: 0.7rem; background: #f6ece4 }
.is-blocked::before { border-top: 2px dashed #ff7b86 }
