.drawing { display: grid; gap: 1rem; print-color-adjust: exact }
.strip { min-width: 2px; break-inside: avoid }

/* A plain weave, between two selvedges. */
.cloth {
  --thread: light-dark(rgb(90 70 30 / .07), rgb(255 240 210 / .05));
  position: relative; height: 5.75rem;
  border-block: 3px double light-dark(#cdbf9f, #5d5646);
  background:
    repeating-linear-gradient(90deg, var(--thread) 0 1px, transparent 1px 4px),
    repeating-linear-gradient(0deg, var(--thread) 0 1px, transparent 1px 4px),
    light-dark(#f7f1e3, #2d2a23);
}

.mark { position: absolute; inset-inline: 0 }
.mark > * { position: absolute; top: 0 }
.extent { min-width: 2px; height: .5rem; translate: 0 -50%; background: var(--score); border-radius: 2px }
.mark > .score {
  min-width: 1.25rem; height: 1.25rem; translate: -50% -50%; border-radius: 50%;
  font-size: .75rem; box-shadow: 0 0 0 1.5px var(--background); cursor: default; z-index: 1;
}

/* The background repeats a tick for each meter. */
.ruler {
  position: relative; height: 1.5rem; font-size: .75rem; color: var(--muted-foreground);
  background: linear-gradient(90deg, var(--input) 1px, transparent 1px) repeat-x;
}
.ruler > span { position: absolute; padding: .375rem .25rem 0; line-height: 1; white-space: nowrap; border-left: 1px solid }
.ruler > .last { right: 0; border-left: 0; border-right: 1px solid; color: var(--foreground); font-weight: 600 }

@media (max-width: 40rem) {
  .cloth { height: 4.5rem }
  .mark > .score { min-width: .875rem; height: .875rem; font-size: .5625rem }
  .extent { height: .3125rem }
  .ruler > span:nth-last-child(2):not(:first-child) { display: none }
}
