/* On a phone the watch comes first, and the page scrolls. */
.workbench { display: grid; grid-template-columns: minmax(0, 1fr); outline: none }
.workbench > :global(.stage) { position: relative; grid-row: 1; height: min(118vw, 66vh) }

/* On a tablet it stays in view while the panels scroll beside it. */
@media screen and (min-width: 56rem) {
  .workbench { grid-template-columns: minmax(0, 1fr) 24.5rem }
  .workbench > :global(.stage) { position: sticky; top: 0; grid-row: span 2; order: -1; height: calc(100dvh - 3.5rem - 1px) }
}

@media screen and (min-width: 75rem) {
  .workbench { grid-template: minmax(0, 1fr) / 22rem minmax(0, 1fr) 24.5rem; height: 100% }
  .workbench > :global(.stage) { grid-row: auto; order: 0; height: auto }
  .workbench > :global(.panel) { overflow-y: auto }
}
