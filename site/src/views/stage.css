.stage { --held: #a9e8c6; display: grid; place-items: center; container-type: size; user-select: none }
.stage:focus-visible { outline: 2px solid var(--selection); outline-offset: -2px }
.mount { width: min(84cqw, 80cqh); touch-action: none }

.guide, .area-grip { cursor: grab }
.grip { stroke: transparent }
.guide:hover .free { opacity: 0.65 }
.guide.selected .free { stroke: #bfdcff; opacity: 0.8 }
.guide.held .free { stroke: var(--held); opacity: 0.8 }

.tag circle { fill: var(--velvet); opacity: 0.6 }
.selected .tag circle { fill: var(--selection); opacity: 1 }
.tag .lock { color: white }
.tag .lock > circle { fill: #1f5c4a; opacity: 1 }
.tag text { fill: white; font: 600 13px var(--font-sans); text-anchor: middle }

.area-grip { stroke: var(--selection); stroke-linecap: round; stroke-linejoin: round; opacity: 0 }
.area-grip.square { fill: var(--selection) }
.area-grip:hover { opacity: 0.15 }
.area-grip.selected { opacity: 0.3 }

.handle { cursor: crosshair; fill: var(--selection); stroke: white; stroke-width: 2.5 }
.handle .target { fill: transparent; stroke: none }

.free { stroke: white; opacity: 0.45 }

.blocked {
  stroke: #c0182c;
  stroke-width: 1.5px;
  stroke-dasharray: 3 3;
  vector-effect: non-scaling-stroke;
}

.unfit { position: absolute; top: 0.75rem; margin: 0; pointer-events: none }

.caption {
  position: absolute;
  inset: auto 0 0;
  display: flex;
  gap: 0.9rem;
  padding: 0.55rem 0.9rem;
  font-size: 0.82rem;
  background: color-mix(in srgb, var(--velvet) 88%, transparent);
  pointer-events: none;
}

.key { display: flex; gap: 0.35rem; align-items: center }
.key::before { content: ""; width: 1rem }
.is-free::before { height: 0.7rem; background: #f6ece4 }
.is-blocked::before { border-top: 2px dashed #ff7b86 }
.is-held::before { height: 0.7rem; background: var(--held) }
.hint { margin-inline-start: auto; text-align: end }
