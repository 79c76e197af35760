.grade {
  display: grid; grid-template-columns: 1.2fr 1fr 1.1fr 1fr auto; gap: .375rem .75rem; align-items: start;
  padding-top: 1rem; border-top: 1px solid var(--border);
}
.grade > button { margin-top: 1.6rem }
.grade > small { grid-column: 1 / -1 }

@media (max-width: 48rem) {
  .grade { grid-template-columns: 1fr 1fr; align-items: end }
  .grade > button { grid-area: 3 / 2; justify-self: end; margin: 0 }
  .grade > small { grid-area: 3 / 1; align-self: center }
}
