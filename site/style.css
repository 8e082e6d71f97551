@import "stet/look";

/* A municipal navy on warm paper, which leaves the color to the murals. */
@palette { color: #1d4477; gray: warm }

:root { --radius: 6px; --font-heading: Charter, "Bitstream Charter", Georgia, serif }

.account { display: flex; align-items: center; gap: .5rem; color: inherit; text-decoration: none }

.sign-in { width: 100%; max-width: 24rem; margin-inline: auto }
.welcome { display: block; margin-top: 6vh; border-radius: var(--radius) }
.signed-out { visibility: hidden }
.sign-in-again { width: 26rem; border: 0; background: none; box-shadow: none }
.sign-in-again[open] { display: grid; gap: 1rem }
.sign-in-again > .row { order: -1 }
.sign-in-again::backdrop { background: var(--background) }
fieldset[name=code] { display: contents }

main dialog[aria-label] > h2 { margin-bottom: 1rem; overflow-wrap: anywhere }
dialog .row > label { margin-inline-end: .5rem }

.treatments { display: grid; grid-template-columns: repeat(auto-fill, minmax(10.5rem, 1fr)); gap: .375rem 1rem }
.treatments > label { display: flex; align-items: center }
.treatments span { flex: 0 0 1.75rem }
.treatments select { flex: 1; min-width: 0 }

.picture { display: block; width: 100% }

.wall-cards { display: grid; grid-template-columns: repeat(auto-fill, minmax(min(24rem, 100%), 1fr)); gap: 1.25rem; padding: 0; list-style: none }
.wall-cards > li { display: grid; margin: 0 }
.wall-card { overflow: hidden; border: 1px solid var(--border); border-radius: var(--radius); background: var(--card); color: inherit; text-decoration: none }
.wall-card:hover { border-color: var(--primary); box-shadow: 0 0 0 1px var(--primary) }
.wall-card > .picture { height: 13rem; padding: 1rem; background: var(--muted) }
.wall-card > div { display: grid; gap: .25rem; padding: 1rem }
.wall-card :is(h2, p) { margin: 0 }
.wall-card .row { --gap: .375rem; margin-top: .375rem }

/* A mural under its grid. Its width is limited so that a tall one still fits in the window. */
.board { display: grid; grid-template: auto auto / 1.125rem minmax(0, 1fr); width: 100%; max-width: calc(var(--board-height, 72vh) * var(--columns) / var(--rows)); min-width: min(100%, 20rem); margin-inline: auto; user-select: none; print-color-adjust: exact }
.board-letters, .board-numbers { display: grid; place-items: center; color: var(--muted-foreground); font-size: .75rem; font-weight: 600 }
.board-letters { grid-area: 1 / 2; grid-auto-flow: column; grid-auto-columns: minmax(0, 1fr) }
.board-numbers { grid-area: 2 / 1; grid-auto-rows: minmax(0, 1fr); justify-items: start }
.board > .picture, .board-squares { grid-area: 2 / 2 }
.board-squares { display: grid; grid-template: repeat(var(--rows), minmax(0, 1fr)) / repeat(var(--columns), minmax(0, 1fr)); outline: 1px solid #0006; isolation: isolate }
.square { container-type: size; position: relative; display: grid; place-items: center; width: auto; min-width: 0; height: auto; min-height: 0; padding: 0; border: 0; border-radius: 0; background: none; box-shadow: inset 1px 1px #fff6, inset -1px -1px #0004 }
@media (hover: hover) { button.square:hover { background: #fff5 } }
.square[aria-pressed=true], .square:has(> .symbol), .square.outlined { box-shadow: inset 0 0 0 2px #14171f, inset 0 0 0 4px #fff }
.square:focus-visible { z-index: 2; outline: 3px solid #ffd21e; outline-offset: 0 }

/* Picking a square changes what's below the drawing. If that made the page shorter, the browser would
   scroll back, and another square would come under the pointer. So a window's height is kept below it. */
@media screen {
  .board[role=group] { position: relative }
  .board[role=group]::after { content: ""; position: absolute; top: 100%; width: 1px; height: 100lvh; visibility: hidden }
}

.symbol { display: inline-grid; flex: none; place-items: center; width: 1.375rem; height: 1.375rem; border-radius: 50%; background: var(--ink); color: #fff; print-color-adjust: exact }
.symbol > svg { width: 62%; height: 62%; color: inherit; stroke-width: 2.5 }
.square > .symbol { width: max(50cqw, 18px); height: max(50cqw, 18px); box-shadow: 0 0 0 2px #fff }
.damage-peeling { --ink: #c2321f }
.damage-fading { --ink: #94640a }
.damage-damp { --ink: #1566b8 }
.damage-graffiti { --ink: #8a2fb0 }
.symbol.repaired { --ink: #1c7a45 }
.symbol.declined { --ink: #57534e }

.legend { display: flex; flex-wrap: wrap; gap: .5rem 1.25rem; padding: 0; list-style: none }
.legend > li { display: flex; align-items: center; gap: .375rem; margin: 0 }

/* The resident's form. */
.paper { max-width: 52rem; counter-reset: step }
.paper > :is(fieldset, form) { max-width: none; margin-top: 2rem }
.step { font-size: 1.0625rem; font-weight: 600; counter-increment: step }
.step::before { content: counter(step) ". " }
.brushes { display: grid; grid-template-columns: 1fr 1fr; gap: .5rem }
.brushes > label { display: flex; align-items: center; gap: .625rem; width: auto; padding: .625rem .75rem; border: 1px solid var(--border); border-radius: var(--radius); background: var(--card); cursor: pointer }
.brushes > label:has(:checked) { border-color: var(--primary); box-shadow: 0 0 0 1px var(--primary) }
.brushes small { display: block; color: var(--muted-foreground) }

/* Reports and their answers. */
.link-rows { display: grid; gap: .625rem; padding: 0; list-style: none }
.link-rows > li, .link-rows :is(h2, p) { margin: 0 }
.link-rows > li > a { display: flex; flex-wrap: wrap; align-items: center; gap: .5rem 1rem; padding: .75rem 1rem; border: 1px solid var(--border); border-radius: var(--radius); background: var(--card); color: inherit; text-decoration: none }
.link-rows > li > a:hover { border-color: var(--primary) }
.link-rows a > div { flex: 1 1 11rem; min-width: 0; overflow-wrap: anywhere }
.link-rows .picture { width: 6rem; height: 4rem }

.answers { display: grid; gap: .5rem; padding: 0; list-style: none }
.answers > li { display: grid; grid-template-columns: auto minmax(0, 1fr) auto; align-items: center; gap: .125rem .5rem; margin: 0 }
.answers p { margin: 0 }
.answers .badge { max-width: 42vw; height: auto; white-space: normal }
.answers time { white-space: nowrap }
.reason { grid-column: 2 / -1; padding-inline-start: .5rem; border-inline-start: 2px solid var(--border) }
.reason, .note { white-space: pre-line; overflow-wrap: anywhere }

/* The painter's review. */
.review { display: grid; grid-template-columns: minmax(0, 1fr); gap: 1.5rem; align-items: start }
.review :is(h2, h3, p) { margin-block: 0 }
.review > aside { --gap: .75rem }
@media (min-width: 60rem) {
  .review { grid-template: auto 1fr / minmax(0, 1fr) 21rem }
  .review > aside { grid-area: 1 / 2 / 3; position: sticky; top: 4.5rem; max-height: calc(100dvh - 5.5rem); overflow-y: auto }
}
#drawing { scroll-margin-top: 4.5rem }
.review .legend { justify-content: center; gap: .5rem 1rem; font-size: .8125rem }

/* Each report is a card, and the cards on a square are fanned out along its diagonal. */
.layers { position: absolute; inset: 0; display: grid; place-items: center }
.layers > .symbol { --shift: calc((var(--layer) - (var(--layers) - 1) / 2) * 9cqw); grid-area: 1 / 1; width: 52cqw; height: 52cqw; border-radius: 10cqw; box-shadow: 0 0 0 max(1px, 2.5cqw) #fff; translate: var(--shift) var(--shift) }
.count { display: inline-grid; place-items: center; min-width: 1.5em; height: 1.5em; border-radius: 1em; background: #14171f; color: #fff; font-size: .75rem; font-weight: 700; line-height: 1; box-shadow: 0 0 0 1px #fff }
.square > .count { position: absolute; top: 2cqw; right: 2cqw; font-size: clamp(9px, 20cqw, 13px) }

.patch { display: flex; align-items: center; gap: .25rem; width: 100%; padding: .5rem .5rem .5rem .75rem; border: 1px solid var(--border); border-radius: var(--radius); text-align: start }
.patch:hover { border-color: var(--primary) }
.patch > :first-child { flex: 1 }
.patch small, .plan-link small { display: block; color: var(--muted-foreground) }

.plan-link { padding-inline-start: .625rem; border-inline-start: 3px solid var(--primary); color: inherit; text-decoration: none; overflow-wrap: anywhere }
.plan-link:hover strong { text-decoration: underline }
.report-ticks small { display: block; color: var(--muted-foreground); overflow-wrap: anywhere }
.parts { justify-content: space-between }
.decisions { --gap: .5rem }
.planned { width: 1.375rem; height: 1.375rem; border: 2px solid #1d4477; background: repeating-linear-gradient(135deg, #1d447799 0 3px, #fffb 3px 7px) }
.square > .planned { position: absolute; inset: 6cqw; width: auto; height: auto }

.flag { display: inline-grid; flex: none; place-items: center; width: 1.375rem; height: 1.375rem; border-radius: 50%; background: #ffd21e; color: #14171f; box-shadow: 0 0 0 1px #14171f; print-color-adjust: exact }
.flag > svg { width: 62%; height: 62%; color: inherit; fill: currentColor }
.square > .flag { position: absolute; bottom: 3cqw; left: 3cqw; width: max(34cqw, 12px); height: max(34cqw, 12px) }
.moisture { display: grid; grid-template-columns: auto 1fr; gap: .5rem .625rem; padding: .75rem; border: 1px solid #d9a900; border-radius: var(--radius); background: #ffd21e22 }
.moisture > button { grid-column: 2; justify-self: start }

.open-reports { display: grid; gap: .625rem; padding: 0; list-style: none }
.open-reports > li { --gap: .5rem; margin: 0; padding: .75rem 1rem; overflow-wrap: anywhere }

.swatch { flex: none; width: 1.25rem; height: 1.25rem; border-radius: 4px; outline: 1px solid #8886; outline-offset: -1px; print-color-adjust: exact }
.pots { display: grid; gap: .375rem 2rem; padding: 0; list-style: none }
.pots > li { display: flex; align-items: center; gap: .5rem; margin: 0 }
.pots strong { margin-inline-start: auto; font-variant-numeric: tabular-nums; white-space: nowrap }

/* Visit sheets. */
.visit :is(h2, h3, p, dl, ul) { margin-block: 0 }
.packing { display: grid; gap: .75rem }
.packing .stats > div { padding-top: 0; border: 0 }
.packing h2 { padding-top: 1rem; border-top: 1px solid var(--border) }
.packing .pots { grid-template-columns: repeat(auto-fill, minmax(13rem, 1fr)); column-gap: 3rem }
.stop > hgroup > h2 { font-family: var(--font-heading); font-size: 1.5rem }
.beside { display: grid; grid-template-columns: repeat(auto-fit, minmax(min(20rem, 100%), 1fr)); gap: 1.5rem; align-items: start }

/* The padding keeps the zoom buttons off the bottom row of squares. */
.work-board { --board-height: 26rem; container-type: inline-size; padding-bottom: 3rem }
.work-board .board { width: calc(100cqw - 2px) }
.square.washed { background: #fff7 }
.treatment { display: inline-grid; flex: none; place-items: center; width: 1.375rem; height: 1.375rem; border: 2px solid #14171f; background: #fff; color: #14171f; print-color-adjust: exact }
.treatment-clean { border-style: dashed }
.treatment > svg { width: 70%; height: 70%; color: inherit }
.square > .treatment { position: absolute; inset: 0; width: auto; height: auto; background: #fffb }
.beside .legend { justify-content: center; font-size: .8125rem }
.job { --gap: .5rem; overflow-wrap: anywhere; break-inside: avoid }
.preparation, .paint-name { display: flex; align-items: center; gap: .5rem }
.preparation:has(> .symbol) { margin-inline-start: 1.875rem }
.stays-open { padding: .375rem .5rem; border: 1px solid #d9a900; border-radius: var(--radius); background: #ffd21e22 }
.paint-name { font-weight: 600 }
.recipe { display: flex; flex-wrap: wrap; gap: 0 1rem; padding: 0; list-style: none }
.recipe > li { margin: 0; white-space: nowrap }
.recipe small { display: inline; color: var(--muted-foreground) }

@media print {
  .screen-only, .work-board button, .shell > header > .row { display: none }
  .packing .stats { grid-template-columns: repeat(4, auto) }
  .mixes td { white-space: nowrap }
  .work-board { --board-height: 18rem; padding-bottom: 0 }
  .stop { break-inside: avoid }

  /* The zoom is an inline style, which only !important overrides. */
  .work-board .zoomable-picture { scale: none !important; translate: none !important; transition: none !important }

  /* A row that went on over the page would look complete, as a recipe without its last color. */
  .data-table tr { break-inside: avoid }
}
