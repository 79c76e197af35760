.drawing { display: grid; gap: 1rem; print-color-adjust: exact }
.strip { min-width: 2px; break-inside: avoid }

/* A plain weave, between two selvedges. */
.cloth {
  --thread: light-dark(rgb(90 70 30 / .07), rgb(255 240 210 / .05));
  position: relative; height: 5.75rem;
  border-block: 3px double light-dark(#cdbf9f, #5d5646);
  background:
    repeating-linear-gradient(90deg, var(--thread) 0 1px, transparent 1px 4px),
    repeating-linear-gradient(0deg, var(--thread) 0 1px, transparent 1px 4px),
    light-dark(#f7f1e3, #2d2a23);
}

.mark { position: absolute; inset-inline: 0 }
.mark > * { position: absolute; top: 0 }
.extent { min-width: 2px; height: .5rem; translate: 0 -50%; background: var(--score); border-radius: 2px }
.mark > .score {
  min-width: 1.25rem; height: 1.25rem; translate: -50% -50%; border-radius: 50%;
  font-size: .75rem; box-shadow: 0 0 0 1.5px var(--background); cursor: default; z-index: 1;
}

/* The background repeats a tick for each meter. */
.ruler {
  position: relative; height: 1.5rem; font-size: .75rem; color: var(--muted-foreground);
  background: linear-gradient(90deg, var(--input) 1px, transparent 1px) repeat-x;
}
.ruler > span { position: absolute; padding: .375rem .25rem 0; line-height: 1; white-space: nowrap; border-left: 1px solid }
.ruler > .last { right: 0; border-left: 0; border-right: 1px solid; color: var(--foreground); font-weight: 600 }

@media (max-width: 40rem) {
  .cloth { height: 4.5rem }
  .mark > .score { min-width: .875rem; height: .875rem; font-size: .5625rem }
  .extent { height: .3125rem }
  .ruler > span:nth-last-child(2):not(:first-child) { display: none }
}

/* A part has its label above the cloth, and tints the cloth that it takes. */
.planned .cloth { margin-top: 2.75rem }
.part:not(.scrap) { background: oklch(from var(--grade) .7 .15 h / .2) }
.part { position: absolute; inset-block: -3px }
.part.after-cut::before {
  content: ""; position: absolute; inset: -2.75rem auto 0 -1px; border-left: 2px dashed var(--foreground); z-index: 1;
}
.label {
  position: absolute; inset: auto 0 100%; height: 2.5rem; container-type: inline-size; overflow: hidden;
  display: grid; align-content: center; margin-inline: 1px; border-radius: .25rem .25rem 0 0;
  background: var(--grade); color: #fff; font-size: .8125rem; line-height: 1.2;
}
.label > * { padding-inline: .5rem; overflow: hidden; white-space: nowrap; text-overflow: ellipsis; color: inherit }
.label small { font-size: .75rem }
.scrap .label { background: var(--muted); color: var(--muted-foreground) }

@container (max-width: 6rem) {
  .label > * { padding: 0; text-align: center; text-overflow: clip }
  .label small, .label .sold-as { display: none }
}
@container (max-width: 2.5rem) { .scrap .label > * { display: none } }
@container (max-width: .75rem) { .label > * { display: none } }
