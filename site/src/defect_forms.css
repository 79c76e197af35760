.new-defect { display: flex; flex-flow: row wrap; align-items: start; gap: 1rem; max-width: none }
.new-defect[hidden] { display: none }
.new-defect > .finding { flex-basis: 48rem }
.new-defect > :global(.draft) { flex-basis: 100% }
.buttons { margin-top: 1.6rem }

.finding { display: flex; flex: 1 1 auto; flex-wrap: wrap; align-items: start; gap: 1rem }
.finding > :global(*) { flex: 1 1 8rem; min-width: 0 }
.finding > :global(:last-child) { flex: 3 1 10rem }

/* The four scores are radio buttons, drawn as keys that are large enough for a finger. */
.finding > .scores { display: flex; flex: 0 0 auto; flex-flow: row wrap; gap: .25rem; margin: 0; padding: 0; border: 0 }
.scores legend { margin-bottom: .375rem; padding: 0; font-size: inherit; font-weight: 500 }
.scores label {
  position: relative; display: flex; align-items: center; justify-content: center; width: 2.25rem; height: 2.25rem; font-size: 1rem;
  background: none; color: inherit; border: 1px solid var(--input); border-bottom: 4px solid var(--score);
}
.scores label:has(:checked) { background: var(--score); color: var(--on-score); border-color: var(--score) }
.scores label:has(:focus-visible) { outline: 2px solid var(--ring); outline-offset: 2px }
.scores input { position: absolute; inset: 0; width: 100%; height: 100%; margin: 0; opacity: 0; cursor: pointer }

@media (max-width: 40rem) {
  .buttons { width: 100%; margin-top: 0 }
  .buttons > button { flex: 1 }
}
