.life-size, .bank-card { --mm: calc(1mm * var(--screen-scale)) }

.life-size {
  display: flex;
  flex-wrap: wrap;
  gap: 1.25rem;
  align-items: center;
  padding: 1.25rem;
  border: 1px solid var(--border);
  border-radius: 10px;
  background: var(--card);
}

.coin { flex: none; width: calc(var(--across) * var(--mm)) }
.about { display: grid; flex: 1 1 10rem; gap: 0.25rem; justify-items: start }

.ruler {
  width: calc(20 * var(--mm));
  height: 0.55rem;
  border: solid currentColor;
  border-width: 0 1px 1px;
  background: linear-gradient(currentColor 0 0) center / 1px 100% no-repeat;
}

.bank-card {
  display: grid;
  place-items: center;
  width: calc(53.98 * var(--mm));
  max-width: none;
  height: 6rem;
  margin-top: 1rem;
  border-radius: calc(3 * var(--mm)) calc(3 * var(--mm)) 0 0;
  color: white;
  background: #1f5c4a;
}

input { width: 100% }
footer { display: flex; gap: 0.5rem; justify-content: end }

/* A card is nearly as wide as a phone. */
@media (max-width: 40rem) {
  .matching { width: 100vw; max-width: none; padding-inline: 0.6rem; border-radius: 0 }
}

@media print {
  .life-size { --mm: 1mm }
}
