figure { display: block; position: relative; margin: 0; container-type: size }
figure :global(.zoomable-frame) { border-radius: 0; background: none }
.backdrop { display: grid; place-items: center; width: 100cqw; height: 100cqh }
.mount { width: min(84cqw, 84cqh) }
figcaption {
  position: absolute;
  inset: auto auto 0.6rem 0.6rem;
  padding: 0.2rem 0.6rem;
  border-radius: var(--radius);
  color: inherit;
  background: var(--velvet);
}

blockquote { margin: 0; padding: 0; border: 0; color: inherit; font: 1.6rem/1.3 var(--font-heading) }
blockquote p { white-space: pre-wrap; overflow-wrap: anywhere }

form { display: grid; gap: 0.8rem }
.approved { display: grid; gap: 0.6rem; justify-items: start; overflow-wrap: anywhere }
.print { align-self: start }

@media screen {
  figure { height: min(100vw, 70vh) }
}

@media screen and (min-width: 56rem) {
  .customer { display: grid; grid-template: minmax(0, 1fr) / minmax(0, 1fr) 32rem; height: 100% }
  figure { height: auto }
  .panel { padding: 2rem; overflow-y: auto }
}

@media print {
  .enlargement { width: 115mm; margin: 2mm auto }
  blockquote { font-size: 1.2rem }
  .panel { gap: 0.8rem }
}
