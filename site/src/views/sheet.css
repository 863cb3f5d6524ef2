.sheet { display: grid; grid-template-columns: minmax(0, 1fr); gap: 2rem; max-width: 70rem; margin: auto; padding: 2rem 1.25rem }
.summary { display: grid; grid-template-columns: repeat(auto-fit, minmax(min(20rem, 100%), 1fr)); gap: 2rem; align-items: center }
.facts { display: grid; gap: 1.1rem }

h2 { margin: 0; font-size: 1.8rem }
h2 small { font: 1rem var(--font-sans); white-space: nowrap }
h3 { margin: 0; font: 500 1.3rem var(--font-heading) }
p { margin: 0; overflow-wrap: anywhere }

dl { display: grid; grid-template-columns: repeat(3, 1fr); gap: 1rem; margin: 0 }
dl > div { display: block }
dt { color: var(--muted-foreground); font-size: 0.85rem }
dd { margin: 0; font-size: 1.15rem; font-variant-numeric: tabular-nums }

section > p { margin-block: 0.3rem }

/* Two spaces that the customer typed have to show as two. */
#runs :global(td:nth-of-type(2)) { white-space: pre-wrap }

@media screen {
  #letters > :global(:last-child) { max-height: 32rem }
}

@media print {
  .sheet { display: block; padding: 0 1rem; font-size: 0.85rem }
  .sheet :global(tr), .sheet :global(td) { height: auto; padding-block: 0.1rem }
  .summary { grid-template-columns: 1fr 1fr; gap: 1rem }
  #runs :global(td:not(:nth-of-type(2))) { white-space: nowrap }
  section { margin-top: 1rem }
}
