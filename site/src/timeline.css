.timeline { flex-basis: 100%; margin: 0; padding: 0 0 0 .25rem; list-style: none }

.timeline > li {
  position: relative; display: flex; flex-wrap: wrap; justify-content: space-between; gap: 0 1rem;
  max-width: none; margin: 0; padding: .375rem 0 .375rem 1.125rem; border-left: 2px solid var(--border);
}

.timeline > li::before {
  content: ""; position: absolute; left: -5px; top: .8rem; width: 8px; height: 8px;
  border-radius: 50%; background: var(--muted-foreground);
}
