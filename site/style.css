@import "stet/look";

/* Indigo, on the warm gray of undyed cloth. The build works out the page's colors from these. */
@palette { color: #2f4699; gray: warm }

main > .stats { margin-bottom: 1rem }
.short-form { max-width: 28rem }

.me { display: flex; align-items: center; gap: .5rem; color: inherit; text-decoration: none; line-height: 1.15 }
.me small { display: block; color: var(--muted-foreground) }

.sign-in { width: 100%; max-width: 24rem; margin-inline: auto }
main > .sign-in { margin-top: 10vh }
.emblem { display: grid; grid-template-columns: 5fr 1fr 3fr; gap: 3px; height: 2.5rem }
.emblem > span { border-radius: .25rem; background-color: var(--grade) }
.signed-out { visibility: hidden }
.sign-in-again { width: 26rem; border: 0; background: none; box-shadow: none }
.sign-in-again[open] { display: grid; gap: 1rem }
.sign-in-again > .row { order: -1 }
.sign-in-again::backdrop { background: var(--background) }

/* A defect's score has the same color wherever it's shown, from straw for 1 to madder red for 4. */
.score-1 { --score: #f3d270; --on-score: #3d2e00 }
.score-2 { --score: #f2a04a; --on-score: #3d1f00 }
.score-3 { --score: #c9481f; --on-score: #fff }
.score-4 { --score: #8c1230; --on-score: #fff }

.score {
  display: inline-grid; place-items: center; min-width: 1.5rem; height: 1.5rem; border-radius: .375rem;
  background: var(--score); color: var(--on-score); font-size: .8125rem; font-weight: 650;
}

.defects { max-height: 36rem }
.row-buttons { display: inline-flex; gap: .25rem }
.stats.tallies { grid-template-columns: repeat(3, 1fr); column-gap: 1rem }

/* Two fabrics may differ only at their ends, so a long one is wrapped and not cut off. */
.fabric-option { padding-block: .3125rem; white-space: normal; overflow-wrap: anywhere }

dialog.wide-dialog { width: 52rem }
dialog.wide-dialog form { max-width: none }
.buyer h2 { margin: 0 }
.buyer.paused tbody { color: var(--muted-foreground) }

/* Grades get cool colors, so that they're never mistaken for a score. */
.grade-0 { --grade: #3551b5 }
.grade-1 { --grade: #0b7a6e }
.grade-2 { --grade: #7d45b5 }
.grade-3 { --grade: #0a74a6 }
.grade-4 { --grade: #527a14 }
.grade-5 { --grade: #56607a }
.scrap {
  --hatch: light-dark(rgb(60 50 40 / .3), rgb(255 255 255 / .25));
  background: repeating-linear-gradient(135deg, var(--hatch) 0 1.5px, transparent 1.5px 6px);
}

/* Two orders' numbers may differ only at their ends, so a long one is wrapped and not cut off. */
.piece-name { display: flex; align-items: center; gap: .5rem; overflow-wrap: anywhere }
.piece-number {
  display: inline-grid; place-items: center; flex: none; min-width: 1.5rem; height: 1.5rem; border-radius: .25rem;
  background-color: var(--grade); color: #fff; font-size: .8125rem; font-weight: 650; print-color-adjust: exact;
}

.decision { display: flex; flex-wrap: wrap; align-items: center; gap: .5rem .75rem; min-height: 3.75rem }
.decision > p { flex: 1 1 16rem; max-width: none; margin: 0 }
.out-of-date { filter: grayscale(.85); opacity: .7 }
.roll-panel { display: grid; grid-template-columns: minmax(0, 1fr); gap: 1.75rem }
.roll-panel > section { display: grid; grid-template-columns: minmax(0, 1fr); gap: .5rem }
.roll-panel > section > header { display: flex; flex-wrap: wrap; align-items: center; justify-content: space-between; gap: .5rem }
.roll-panel > p { max-width: none; margin: 0 }
.roll-panel > section h2 { margin: 0 }

.share { display: flex; align-items: center; gap: .75rem }
.share > progress { width: 8rem }

/* On a tablet, the figures close up to leave room for the names. Their columns are still fixed,
   since only the rows in view are drawn. plan_tables.stet has the widths. */
@media screen and (48rem < width <= 70rem) {
  .cut-list table { min-width: 0 }
  .cut-list .numeric { padding-inline-start: 0; white-space: normal; overflow-wrap: anywhere }
  .cut-list th { width: var(--tablet-width) }
}

@media screen and (max-width: 40rem) {
  .stats > .money { grid-column: 1 / -1 }
  .row-buttons { gap: 1.25rem }
}

/* A printed plan is the cutting ticket. It goes to the shop floor, so it has no money on it. */
@media print {
  .money, .bids { display: none !important }
  .shell > header, .decision > button, [role=tablist] { display: none }
  .cut-list :is(th, td) { width: auto; min-width: 0 }
}
