.drafting {
  max-width: 36rem;
  padding: 9%;
  border: 1px solid var(--border);
  border-radius: 10px;
  background: white;
}

path { stroke-width: 1px; vector-effect: non-scaling-stroke }
.axes { stroke: #9aa3a0; stroke-dasharray: 12 4 2 4 }
.tick { stroke: #555 }
.baseline { stroke: var(--selection) }

text { fill: #555; font: 13px var(--font-sans); text-anchor: middle }
.name { fill: var(--selection); font-weight: 700 }
