.new-job { width: 44rem; max-width: calc(100vw - 2rem) }
h2 { font-size: 1.5rem }

.templates { display: grid; grid-template-columns: repeat(auto-fit, minmax(8rem, 1fr)); gap: 0.6rem }

.templates button {
  display: grid;
  align-content: start;
  padding: 0.7rem;
  border: 1px solid var(--border);
  border-radius: 10px;
  text-align: center;
}

.templates button:hover { border-color: var(--primary-text) }
.picture { display: grid; place-items: center; aspect-ratio: 1; margin-bottom: 0.5rem }
footer { display: flex; align-items: center; justify-content: space-between }
