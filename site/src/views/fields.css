.refused {
  position: sticky;
  bottom: 0;
  z-index: 1;
  display: flex;
  gap: 1rem;
  align-items: center;
  justify-content: space-between;
  margin: 0;
}

.refused > div { max-height: 25vh; overflow-y: auto }
.refused p { margin: 0 }
.refused button { flex: none }

/* If it took room from the watch, a part would slip from under the press that brought it. */
@media screen and (min-width: 56rem) {
  .refused.over-stage { position: fixed; inset: auto 25rem 0.5rem 0.5rem }
}

@media screen and (min-width: 75rem) {
  .refused.over-stage { left: 22.5rem }
}
