.stage { position: relative; container-type: size; height: 100%; user-select: none }
.mount { width: min(84cqw, 80cqh) }

.free { stroke: white; opacity: 0.45 }

.blocked {
  stroke: #c0182c;
  stroke-width: 1.5px;
  stroke-dasharray: 3 3;
  vector-effect: non-scaling-stroke;
}

.legend {
  position: absolute;
  inset: auto auto 0.9rem 1rem;
  display: grid;
  gap: 0.2rem;
  margin: 0;
  padding: 0;
  font-size: 0.85rem;
  list-style: none;
  pointer-events: none;
}

.legend li::before { content: ""; display: inline-block; width: 1.3rem; margin-right: 0.5rem; vertical-align: middle }
.is-free::before { height: 0.7rem; background: #f6ece4 }
.is-blocked::before { border-top: 2px dashed #ff7b86 }
