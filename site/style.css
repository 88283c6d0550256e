/*
  The parts are the frame, the controls and the review. Each has its rules for a large window first,
  and then its changes for smaller ones, of which a later one wins. Two columns take over from three
  at 62rem, and one takes over at 40rem, which is a phone.
*/
@import "stet/look";

@palette { color: #e8a24a; gray: cool }

:root {
  --font-heading: "Iowan Old Style", "Palatino Linotype", Palatino, Georgia, "Liberation Serif", serif;
  --radius: 12px;
  --wall: #132326;
  --panel: #1c3235;
  --rule: #36514f;
  --cream: #f6efdf;
  --faded: #b1c4bd;
  --tea: #e8a24a;
}

/* The frame */

body { margin: 0; background: var(--wall) }

main {
  display: flex;
  flex-direction: column;
  min-height: 100dvh;
  background: var(--wall);
  color: var(--cream);
  font-variant-numeric: tabular-nums;
}

.by-finger :focus-visible { outline: none }

main > header { display: flex; align-items: center; gap: 1.5rem; padding: 0.6rem 1.5rem }
h1 { margin: 0 auto 0 0; font-size: 1.6rem; font-weight: 600; font-style: italic }

/* The picture's words are sized in pixels, and it needs this many to fit them round the cups. */
.stage { --least: 176px; position: relative; flex: 1; min-height: var(--least) }
.stage canvas { position: absolute; width: 100%; height: 100% }

.standing { display: flex; align-items: baseline; gap: inherit }
.standing p { margin: 0; color: var(--faded); white-space: nowrap }
.total b, .mode b { font: 600 1.4rem var(--font-heading); color: var(--tea) }

.tools { display: flex }

.remark { margin: 0; font: italic 1.25rem/1.3 var(--font-heading) }
.remark::before { content: "“"; color: var(--tea) }
.remark::after { content: "”"; color: var(--tea) }

@media (max-width: 40rem) {
  main > header { gap: 0.5rem; padding: 0.3rem 0.2rem 0.3rem 0.8rem; font-size: 0.75rem }
  h1 { font-size: 1rem; line-height: 1.1 }
  .total b, .mode b { font-size: 1.1rem }
  .remark { font-size: 1.05rem }
}

/* The help */

.help { max-width: min(34rem, 92vw); border-color: var(--rule); background: var(--panel); color: var(--cream) }
.help h2 { font: 600 1.5rem var(--font-heading) }
.help li { margin-block: 0.5rem }
.help li b { color: var(--tea) }

/* The focus starts on this button, so if it were out of view, the help would open scrolled to it. */
.help-footer { position: sticky; bottom: -1.5rem; margin-block: -0.5rem -1.5rem; padding-block: 0.5rem 1.5rem; background: inherit }

/* The controls */

.controls {
  position: relative;
  display: grid;
  grid-template-columns: 1fr auto 1fr;
  align-items: start;
  gap: 0.7rem 2.5rem;
  box-sizing: border-box;
  width: min(100%, 80rem);
  margin-inline: auto;
  padding: 0.8rem 1.5rem 0.9rem;
}

.controls .remark { text-align: center }
.potter { display: flex; grid-column: 1 / -1; justify-content: center; align-items: center; gap: 0.6rem }

/* Put it down may be taller than the potter's words, and mustn't move anything when it appears. */
.potter > :not(.remark) { flex: none; margin-block: -1rem }
.potter button { height: 2.5rem; min-height: 0; padding-inline: 0.7rem }

.buttons { display: grid; grid-template-columns: 13rem auto; gap: 0.35rem 0.6rem; text-align: center }
.buttons button { width: 100%; height: 3.5rem; font-size: 1rem }
.buttons > button, .potter button, .practice-button, .practice-switches button { border-color: var(--rule); background: var(--panel) }
.controls kbd { border-color: var(--rule); color: inherit }
.buttons small, .potter small { color: var(--faded) }
.grip, .grip button { touch-action: none; user-select: none; -webkit-user-select: none; cursor: pointer }
#pour { font-size: 1.15rem; font-weight: 600; box-shadow: 0 4px 0 #94591c }
#pour.held { translate: 0 3px; box-shadow: 0 1px 0 #94591c }

.scorecard { display: flex; gap: 0.35rem; margin: 0; padding: 0; list-style: none }

.scorecard li {
  display: grid;
  flex: 1;
  place-content: center;
  height: 3.5rem;
  margin: 0;
  border: 1px solid var(--rule);
  border-radius: 4px 4px 20px 20px;
  color: var(--faded);
  text-align: center;
  white-space: nowrap;
}

.scorecard b { font: 600 1.25rem/1.1 var(--font-heading) }
.scorecard small { font-size: 0.72rem; color: inherit }
.scorecard [aria-current] { border-color: var(--tea) }
.scorecard .served { background: var(--panel); color: var(--cream) }
.scorecard .perfect { border-color: var(--tea); background: var(--tea); color: var(--wall) }

.ledger .bar { display: flex; height: 0.5rem; overflow: hidden; border-radius: 1rem }
.ledger :is(span, dl > div):nth-child(1) { --place: #d9822b }
.ledger :is(span, dl > div):nth-child(2) { --place: #ffe2ad }
.ledger :is(span, dl > div):nth-child(3) { --place: #8fc9ad }
.ledger :is(span, dl > div):nth-child(4) { --place: #f2837a }
.ledger span { background: var(--place) }
.ledger dl { display: grid; grid-template-columns: repeat(4, 1fr); gap: 0; margin: 0.4rem 0 0 }
.ledger dt { font-size: 0.75rem; color: var(--faded); white-space: nowrap }
.ledger dd { margin: 0; font: 600 1.25rem/1.2 var(--font-heading); color: var(--place) }

/* This lies on the cloth, so that the picture doesn't jump when it comes or goes. */
.practice-button { position: absolute; bottom: calc(100% + 0.4rem); left: 50%; translate: -50% }

/* The controls in practice */

.practice-panel { grid-template-areas: "try gauge ledger" "try buttons switches"; row-gap: 0.5rem }
.practice-panel .ledger { grid-area: ledger }
.practice-panel .buttons { grid-area: buttons; grid-template-columns: 13rem 8rem }
.buttons p { align-self: center; margin: 0; font-size: 0.85rem; line-height: 1.2; color: var(--faded) }
#pour[aria-disabled="true"] { opacity: 0.4 }
.practice-switches { display: flex; grid-area: switches; gap: 0.35rem }
.practice-switches button { flex: auto; padding-inline: 0.4rem; font-size: 0.9rem }

.gauge { --mark: #f2837a; --shading: #4f9c7b; grid-area: gauge }
.gauge p { display: flex; align-items: baseline; gap: 0.7rem; margin: 0 0 0.3rem; line-height: 1.2; white-space: nowrap }
.gauge b { flex: 1; font-size: 0.9rem; color: var(--faded) }
.gauge.clinging b { color: var(--mark) }
.gauge.clear b { color: #8fc9ad }
.gauge small { font-size: 0.72rem; color: var(--faded) }
.gauge small::before { content: ""; display: inline-block; height: 0.6rem; margin-right: 0.3rem }
.of-mark::before { width: 3px; background: var(--mark) }
.of-shading::before { width: 0.8rem; background: var(--shading) }
.scale { position: relative; height: 1rem; border-radius: 4px; background: var(--panel); outline: 1px solid var(--rule) }
.scale i { position: absolute; inset-block: 0 }
.scale .shading { background: var(--shading) }
.scale .mark { width: 3px; translate: -50%; background: var(--mark) }
.scale .needle { inset-block: -0.2rem; width: 5px; translate: -50%; border-radius: 3px; background: var(--cream); outline: 1px solid var(--wall) }

/* A try's figures take the place of the potter's words, at the same height. */
.try { display: grid; grid-area: try; grid-template-rows: 1.25rem 1.75rem minmax(1.25rem, auto); align-items: center; color: var(--faded) }
.try :is(.place, .figures, ul) { display: flex; justify-content: space-between; align-items: baseline; gap: 0.3rem; margin: 0; padding: 0 }
.try :is(.place, .figures, li) { margin: 0; font-size: 0.78rem; white-space: nowrap; list-style: none }
.try ul { flex-wrap: wrap; row-gap: 0 }
.try b, .try .remark { color: var(--cream) }
.try .figures b { font: 600 1.25rem var(--font-heading) }
.try .net b, .try .best-net b { color: var(--tea) }
.controls .try .remark { grid-row: span 2; min-height: 0; font-size: 1rem; text-align: start }

/* The controls in smaller windows */

@media (max-width: 62rem) {
  .controls { grid-template-columns: 1fr 1fr; column-gap: 1.5rem }
  .buttons { grid-column: 1 / -1; grid-template-columns: 2fr 1fr; order: 1 }
  .practice-panel { grid-template-areas: "gauge gauge" "try ledger" "switches buttons" }
  .practice-panel .buttons { grid-template-columns: 1fr 7.5rem }
  .practice-panel .buttons small { display: none }
  .practice-switches { align-self: center }
}

/* The potter's words may take two lines here. There's always room for both, so that the picture doesn't jump in mid-pour. */
@media (max-width: 52rem) {
  .controls .remark { align-content: center; min-height: 2.6em }
}

@media (max-width: 40rem) {
  .controls { grid-template-columns: 1fr; padding-inline: 0.8rem }
  .practice-panel { grid-template-areas: "gauge" "try" "ledger" "switches" "buttons"; row-gap: 0.35rem }
}

/* A phone on its side has the controls in one column, as an upright one does, but beside the picture. */
@media (max-height: 30rem) and (orientation: landscape) {
  main { --controls-width: 19rem }
  main:has(.controls) { display: grid; grid-template: auto 1fr / 1fr var(--controls-width) }
  main:has(.practice-panel) { grid-template-columns: 1fr clamp(var(--controls-width), 52vw, 21.5rem) }
  main > header { grid-column: 1 / -1; padding-block: 0.2rem }
  .help { width: 46rem; max-width: 92vw; font-size: 0.875rem }
  .help li { margin-block: 0.2rem }

  .controls { grid-template-columns: 1fr; align-content: space-between; gap: 0.4rem; padding: 0 0.7rem 0.7rem }
  .controls .remark { align-content: center; min-height: 2.6em; font-size: 1rem }
  .controls :is(.buttons, .potter) small { display: none }
  .buttons { grid-template-columns: 2fr 1fr }
  .practice-panel { grid-template-areas: "gauge" "try" "ledger" "switches" "buttons"; row-gap: 0.35rem }

  /* The middle of the picture is half its width to the left of the controls. */
  .practice-button { bottom: 0.4rem; left: calc((var(--controls-width) - 100vw) / 2) }
}

/* The review */

.review {
  display: grid;
  grid-template-columns: 1.35fr 0.85fr 1.7fr;
  gap: 1.25rem 2.5rem;
  box-sizing: border-box;
  width: min(100%, 80rem);
  margin-inline: auto;
  padding: 1.25rem 1.5rem;
  outline: none;
}

.review h2 { margin: 0 0 0.8rem; font: 600 1.4rem var(--font-heading) }
.review dl { display: block; margin: 0 }
.review dl div { display: flex; justify-content: space-between; align-items: baseline; gap: 1rem }
.review dt { color: var(--faded) }
.review dd { margin: 0; white-space: nowrap }

.review .sum { margin-top: 0.9rem }
.sum div { padding-block: 0.25rem }
.sum div:last-child { margin-top: 0.4rem; border-top: 1px solid var(--rule) }
.sum div:last-child dd { font: 600 2rem var(--font-heading); color: var(--tea) }

.spills ul { display: grid; gap: 0.3rem; margin: 0; padding: 0; list-style: none }
.spills li { margin: 0; padding: 0.3rem 0.7rem 0.45rem; border-radius: 8px; color: var(--faded) }
.spills .largest { background: var(--panel); color: var(--cream); outline: 1px solid var(--rule) }
.spills i { display: block; min-width: 0.35rem; height: 0.35rem; margin-top: 0.15rem; border-radius: 1rem }
.spills li:not(:has(i)) { padding-bottom: 0.95rem }

.reshaping { display: grid; grid-template: auto 1fr auto / 1.15fr 1fr; gap: 0.7rem 1.25rem }
.reshaping .remark { grid-column: 1 / -1 }
.reshaping canvas { width: 100%; height: 7.3rem; border-radius: var(--radius); background: var(--panel) }
.changes div { padding-block: 0.15rem; color: var(--faded) }
.changes .changed > * { color: var(--tea); font-weight: 600 }
.finale { display: flex; flex-direction: column; gap: 0.4rem }
.finale :is(h2, p) { margin: 0 }
.finale h2 b { font-size: 2.2rem; line-height: 1; color: var(--tea) }
.finale :is(.tally, .best) { color: var(--faded) }
.finale button { margin-top: auto }
.review button { height: 3rem; font-weight: 600 }
.review button:not(.primary) { border-color: var(--rule); background: var(--panel) }
.next-pot-buttons { display: flex; grid-column: 1 / -1; gap: 0.5rem }
.next-pot-buttons .primary { flex: 1 }
.pots { display: flex; flex-wrap: wrap; grid-column: 1 / -1; align-items: center; gap: 0.35rem }
.review .pots h2 { margin: 0 1rem 0 0 }
.review .pots button { flex: auto; height: 2.75rem; padding-inline: 0.3rem; font-size: 0.9rem }

/* The pots to practice with go under Play again, since a row of their own would shrink the picture. */
@media (width > 62rem) and (height > 35rem) {
  .finale, .pots { grid-area: 1 / 3 }
  .finale { display: grid; grid-template-columns: auto 1fr; align-items: baseline; gap: 0.25rem 1rem; margin-bottom: 3.1rem }
  .finale :is(.remark, .best, button) { grid-column: 1 / -1 }
  .finale button { align-self: end }
  .pots { flex-wrap: nowrap; align-self: end }
  .review .pots h2 { margin-right: 0.2rem; font-size: 1rem }
}

/* The review in smaller windows */

@media (max-width: 62rem) {
  .review { grid-template-columns: 1.5fr 1fr }
  .reshaping, .finale { grid-column: 1 / -1 }
}

@media (max-width: 40rem) {
  .review { grid-template-columns: 1fr; gap: 1rem; padding: 0.8rem }
  .review h2 { margin-bottom: 0.4rem; font-size: 1.15rem }
  .spills ul { grid-template-columns: 1fr 1fr }
  .reshaping { grid-template-columns: 1fr 1.25fr; column-gap: 0.8rem }
  .reshaping canvas { height: 7rem }
  .review .pots h2 { width: 100% }
}

/* Where a whole review won't fit, the potter's words and the way on come right after the picture. */
@media (max-width: 40rem), (max-width: 62rem) and (max-height: 48rem) {
  .stage:has(+ .review) { min-height: clamp(var(--least), 100dvh - 20rem, 15rem) }
  .reshaping, .finale { order: -1 }
}

/* In a low window they share one strip, and the rest begins below that. */
@media (max-height: 35rem) and (orientation: landscape) {
  .stage:has(+ .review) { min-height: max(var(--least), 100dvh - 9rem) }
  .review { grid-template-columns: 2.6fr 1fr minmax(12rem, 1.5fr); gap: 0.5rem 0.75rem; padding: 0.5rem 0.8rem }
  .review h2 { margin-bottom: 0.4rem; font-size: 1.15rem }
  .review .remark { align-self: center; font-size: 1rem }
  .result, .spills { grid-row: 2 / 4 }

  /* Practice hangs out to the left of the last column, and the potter's words stop short of it. */
  .reshaping { --practice-width: 5.75rem; display: contents }
  .reshaping .remark { grid-area: 1 / 1 / 2 / -2; margin-right: calc(var(--practice-width) + 0.25rem) }
  .next-pot-buttons { grid-area: 1 / -2; margin-left: calc(-0.5rem - var(--practice-width)) }
  .next-pot-buttons button { padding-inline: 0.5rem }
  .next-pot-buttons button:not(.primary) { width: var(--practice-width) }
  .reshaping canvas { grid-area: 2 / -2; height: 6rem }
  .changes { grid-area: 3 / -2 }

  .finale { display: grid; grid-area: 1 / 1 / 2 / -1; grid-template-columns: auto 1fr 9rem; align-items: baseline; gap: 0 0.75rem }
  .finale h2 { margin: 0 }
  .finale h2 b { font-size: 1.4rem }
  .finale :is(.remark, .best) { grid-column: 1 / 3 }
  .finale button { grid-area: 1 / 3 / 3; align-self: center; margin: 0 }
  .review:has(.finale) .spills { grid-column: 2 / -1 }

  /* The narrowest of those has no room for the cups' scores beside the rest. */
  @media (max-width: 40rem) {
    .review { grid-template-columns: 1fr 12rem }
    .result { grid-area: 4 / 1 / 5 / -1 }
    .reshaping .remark { margin-right: 0 }
    .next-pot-buttons { flex-direction: column-reverse; justify-content: start; gap: 0.25rem; margin-left: 0 }
    .review .next-pot-buttons button { flex: none; width: auto; height: 2.5rem; min-height: 0 }
    .review:has(.finale) .spills { grid-column: 1 / -1 }
  }
}
