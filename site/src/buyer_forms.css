.grade {
  display: grid; grid-template-columns: 1.2fr 1fr 1.1fr 1fr auto; gap: .375rem .75rem; align-items: start;
  padding-top: 1rem; border-top: 1px solid var(--border);
}
.grade > button { margin-top: 1.6rem }
.grade > .on-order { grid-column: 1 }
.grade > small { grid-column: 2 / -1; align-self: center }

@media (max-width: 48rem) {
  .grade { grid-template-columns: 1fr 1fr; align-items: end }
  .grade > button { grid-area: 3 / 2; justify-self: end; margin: 0 }
  .grade > .on-order { grid-area: 3 / 1; align-self: center }
  .grade > small { grid-column: 1 / -1 }
}
