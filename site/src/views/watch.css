[data-metal="steel"] { --bright: #f1f3f5; --metal: #cfd4d9; --shade: #a3abb3; --ink: #1c2228 }
[data-metal="yellow_gold"] { --bright: #fcf0c4; --metal: #e8cf8a; --shade: #c4a355; --ink: #382806 }
[data-metal="rose_gold"] { --bright: #fde9dc; --metal: #ebc5ad; --shade: #c99b80; --ink: #3a1c10 }

.watch {
  position: relative;
  aspect-ratio: 1;
  border-radius: 50%;
  /* Circular brushing catches the light in wedges. */
  background: conic-gradient(
    from 15deg, var(--metal), var(--bright) 9%, var(--metal) 20%, var(--shade) 33%, var(--metal) 46%,
    var(--bright) 59%, var(--metal) 70%, var(--shade) 84%, var(--metal)
  );
}

svg { display: block; width: 100%; max-width: none; overflow: visible; fill: none }
path { stroke-linecap: round; stroke-linejoin: round }

.rim { stroke: var(--ink); opacity: 0.12 }
.edge { stroke: var(--ink); stroke-width: 50; opacity: 0.45 }

.cuts { stroke: var(--ink) }
.glint { stroke: white; opacity: 0.6 }
.lacking { stroke: #cf1124 }

/* A round shape is a wide stroke, and one with corners is a filled outline. */
.border, .surface { stroke: currentColor }
.square :is(.border, .surface) { stroke: none; fill: currentColor }
.border { color: color-mix(in srgb, var(--ink) 55%, var(--shade)) }
.surface { color: var(--metal) }
[data-kind="screw"] .surface { color: var(--bright) }
[data-kind="window"] .surface { color: #1d242b }
.slot { fill: var(--ink); opacity: 0.7 }
.stamp { stroke: var(--ink); stroke-width: 9; opacity: 0.45 }
.digits { stroke: var(--ink); stroke-linecap: butt; opacity: 0.3 }

.wheel { stroke: #a98c52 }
.bridge { stroke: #8b949d; stroke-width: 13 }
.jewel { fill: #a3203f; stroke: #d9c28c; stroke-width: 2 }
.glass { stroke: var(--shade); stroke-width: 6.5 }
.shine { fill: white; opacity: 0.13 }

.case { position: relative }
.case > svg { position: absolute; inset: 0; pointer-events: none }
.strap { fill: #2e1d15 }
.stitches { stroke: #7a5c45; stroke-width: 0.7; stroke-dasharray: 3 2.5 }
.lug { fill: var(--shade); stroke: color-mix(in srgb, var(--ink) 50%, var(--shade)); stroke-width: 0.4 }
.knurl { stroke: var(--ink); stroke-width: 9; stroke-dasharray: 0.7 2; stroke-linecap: butt; opacity: 0.4 }

/* A drawing for the bench has no metal in it, and nor has anything on paper. */
.watch.outline { background: none; --ink: black; --metal: #eee; --bright: #eee; --shade: white }
.outline [data-kind="window"] .surface { color: #eee }
.outline :is(.movement, .glint) { display: none }

@media print {
  .watch { background: none; --ink: black; --metal: white; --bright: white; --shade: white }
  [data-kind="window"] .surface { color: white }
  .case > svg, .movement, .glint { display: none }
}
