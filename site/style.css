@import "stet/look";

/* Brick and plaster. `stet doc PAGE-PARTS.look` has the other settings, and the look's classes. */
@palette { color: #a8492a; gray: warm; buttons: ink }

:root {
  --font-size: 15px;
  --font-heading: "Iowan Old Style", Charter, "Bitstream Charter", Georgia, serif;
  --paper: light-dark(#faf6ef, #1f1b17);
  --plaster: light-dark(#efe5d3, #332c24);
  --pencil: light-dark(#6f6252, #b3a591);
  --pipe: light-dark(#1668b3, #6db6f7);
  --cable: light-dark(#a15c00, #f2b544);
  --weak-spot: light-dark(#7a4bb0, #c3a0ee);
  --drill: light-dark(#c4281c, #ff8073);
}

h1, h2, h3, p, dd { overflow-wrap: anywhere }
.account-link { display: flex; align-items: center; gap: .5rem; color: inherit; text-decoration: none }

/* Signing in */
.sign-in { width: 100%; max-width: 24rem; margin-inline: auto }
.signed-out { visibility: hidden }
.sign-in-again { width: 26rem; border: 0; background: none; box-shadow: none }
.sign-in-again[open] { display: grid; gap: 1rem }
.sign-in-again > .row { order: -1 }
.sign-in-again::backdrop { background: var(--background) }

/* A drawing, with a list or a form beside it */
.workbench { display: grid; max-width: none; gap: 1.5rem 2rem; grid-template-columns: minmax(0, 1fr); align-items: start }
.workbench > .draft { grid-column: 1 / -1 }
.board { padding: 1rem; border: 1px solid var(--border); border-radius: var(--radius); background: var(--paper) }
.board > p { max-width: none }
.viewpoint { display: flex; flex-wrap: wrap; align-items: center; gap: .5rem; color: var(--muted-foreground) }
.viewpoint strong { color: var(--foreground) }

@media screen and (min-width: 60rem) {
  .workbench { grid-template-columns: minmax(0, 1fr) 25rem }
  .workbench > .board { position: sticky; top: 4.5rem }
}

/* Drawings */
.kind-pipe { --ink: var(--pipe) }
.kind-cable { --ink: var(--cable) }
.kind-weak_spot { --ink: var(--weak-spot) }
.area, .margin { --ink: var(--drill) }

.sheet { width: 100%; padding: 2rem 1.25rem 2.25rem 2.75rem; direction: ltr }
/* A zoomable frame's buttons need room below the ruler. */
.board > * .sheet { padding-bottom: 4.75rem }
.face { position: relative; margin-inline: auto; box-shadow: 0 4px 0 var(--pencil) }
.picture { display: block; width: 100% }
.picture :is(rect, line) { vector-effect: non-scaling-stroke }
.picture line { stroke: var(--pencil); stroke-opacity: .16 }
.picture .plaster { fill: var(--plaster); stroke: var(--pencil); stroke-width: 1.5 }
.picture g { fill: var(--ink); fill-opacity: .7; stroke: var(--ink); stroke-width: 1.5 }
.picture .kind-weak_spot { fill-opacity: .2; stroke-dasharray: 2 3 }
.picture .area { fill-opacity: .35; stroke-width: 2 }
.picture .margin { fill-opacity: .07; stroke-dasharray: 7 4 }
.faded { opacity: .4 }

.tick { position: absolute; color: var(--pencil); font-size: .6875rem; font-variant-numeric: tabular-nums }
.tick.across { top: calc(100% + .6rem); translate: -50% 0 }
.tick.upward { right: calc(100% + .4rem); translate: 0 50% }

.pin {
  display: grid; flex: none; place-items: center; width: 1.5rem; height: 1.5rem;
  border-radius: 50% 50% 50% 0; background: var(--ink); color: var(--paper);
  font-size: .75rem; font-weight: 700; print-color-adjust: exact;
}
.face .pin { position: absolute; box-shadow: 0 0 0 1.5px var(--paper) }
.pin.turned-left { translate: -100% 0; border-radius: 50% 50% 0 50% }
.pin.turned-down { translate: 0 100%; border-radius: 0 50% 50% 50% }
.pin.turned-left.turned-down { translate: -100% 100%; border-radius: 50% 0 50% 50% }

.legend { display: flex; flex-wrap: wrap; gap: .25rem 1rem; color: var(--muted-foreground); font-size: .8125rem }
.legend span { display: flex; align-items: center; gap: .375rem }
.swatch { width: .75rem; height: .75rem; border-radius: 2px; background: var(--ink); print-color-adjust: exact }
.swatch.margin { border: 1.5px dashed var(--ink); background: none }

/* A section through a wall */
.section { margin: 0; padding: .875rem; border: 1px solid var(--border); border-radius: var(--radius); background: var(--paper); break-inside: avoid }
.section figcaption { margin: 0 0 .5rem; color: var(--muted-foreground); font-size: .8125rem }
.cut { display: grid; grid-template-columns: 4.25rem minmax(0, 1fr) 4.25rem; font-size: .8125rem; direction: ltr }
.cut .room { align-self: center; padding-inline: .25rem; font-weight: 600; text-align: center; overflow-wrap: anywhere }
.core { position: relative; padding-block: .25rem .75rem; background: var(--plaster); box-shadow: -2px 0 var(--pencil), 2px 0 var(--pencil) }
.swept { position: absolute; inset: 0 auto 0 0; box-sizing: border-box; border-right: 1.5px dashed var(--ink); background: color-mix(in srgb, var(--ink) 8%, transparent) }
.lane { position: relative }
.lane p { margin: .375rem .375rem .125rem }
.lane .bar { box-sizing: border-box; min-width: 2px; height: .875rem; background: var(--ink) }
.lane .bar.unknown { border: 1.5px dashed var(--ink); background: none }
.core, .core * { print-color-adjust: exact }

/* Lists of notes */
.notes { display: grid; gap: .625rem; margin: 0; padding: 0; list-style: none }
.notes:empty { display: none }
.note { display: flex; gap: .75rem; margin: 0; padding: .875rem; border: 1px solid var(--border); border-radius: var(--radius); background: var(--card); break-inside: avoid }
.note > div { display: grid; flex: 1; gap: .25rem; min-width: 0 }
.note p, .wall-card p { margin: 0 }
.note h3 { font-family: var(--font-sans); font-size: 1rem }
.note h3 a { color: inherit; text-decoration-color: var(--border) }
.position, .depth { font-variant-numeric: tabular-nums; font-weight: 500 }
.range { white-space: nowrap }
.remarks { white-space: pre-line }
.byline { color: var(--muted-foreground); font-size: .8125rem }

/* The house's walls */
.rooms { display: flex; gap: .5rem; padding-block: .25rem; overflow-x: auto }
.rooms button { flex: none; border-radius: 2rem }
.rooms [aria-pressed=true] { border-color: var(--foreground); background: var(--foreground); color: var(--background) }
.wall-cards { display: grid; gap: 1.25rem; grid-template-columns: repeat(auto-fill, minmax(min(18rem, 100%), 1fr)); padding: 0; list-style: none }
.wall-card { position: relative; margin: 0; overflow: hidden; border: 1px solid var(--border); border-radius: var(--radius); background: var(--card) }
.wall-card:hover { border-color: var(--primary-text) }
.wall-card > div { display: grid; gap: .25rem; padding: 1rem }
.wall-card a { color: inherit; text-decoration: none }
.wall-card a::after { content: ""; position: absolute; inset: 0 }
.thumbnail { background: var(--paper) }
.thumbnail .picture { height: 9rem }

/* Forms */
.short-form { width: 100%; max-width: 36rem }
dialog p { white-space: pre-line }
.pair { display: grid; gap: .75rem; grid-template-columns: repeat(2, minmax(0, 1fr)); align-items: start }
/* Its labels, its boxes and their messages each share a row, however the words wrap. */
.pair.level { row-gap: 0 }
.pair.level > div { display: grid; grid-row: span 3; grid-template-rows: subgrid }
.pair.level label { grid-row: span 2; grid-template-rows: subgrid }
.sketchpad { position: absolute; inset: 0; width: 100%; height: 100%; cursor: crosshair }
.sketchpad.takes-fingers { touch-action: none }
.other-side { padding: .625rem .75rem; border-radius: var(--radius); background: var(--paper); color: var(--pencil); font-size: .875rem }

/* A note in full */
.facts { display: block }
.facts dt { color: var(--muted-foreground); font-size: .8125rem; font-weight: 400 }
.facts dd { margin: 0 0 .875rem }
.facts dd:has(+ dd) { margin-bottom: 0 }
.version { margin-top: .375rem; padding-inline-start: .75rem; border-inline-start: 2px solid var(--border) }
.version p { margin: 0 }

/* A briefing */
/* A worker's four buttons then fit across a phone. */
@media (max-width: 30rem) {
  .job-buttons { gap: .25rem }
  .job-buttons > .ghost { padding-inline: .25rem }
}

.verdict {
  --ink: light-dark(#1d6b3c, #7fd6a0);
  display: flex; align-items: center; gap: .75rem; padding: .875rem 1rem;
  border: 1px solid var(--ink); border-radius: var(--radius);
  background: light-dark(#edf7f0, #15241b); font-size: 1.0625rem;
}
.verdict.stop { --ink: var(--drill); background: light-dark(#fdefec, #2e1916) }
.verdict p { margin: 0 }
.verdict ul { margin: .25rem 0 0; padding-inline-start: 1.25rem; overflow-wrap: anywhere }
.verdict ul:not(:has(li)) { display: none }
.verdict svg { flex: none; width: 1.5rem; height: 1.5rem }
.verdict :is(svg, strong) { color: var(--ink) }
.caption { margin-top: .75rem; padding-top: .75rem; border-top: 1px solid var(--border) }
.note .row { margin-top: .375rem }
.go-ahead { display: grid; gap: .375rem; margin-top: .5rem; padding-top: .625rem; border-top: 1px solid var(--border) }
.go-ahead form { gap: .5rem }
.go-ahead button { justify-self: end }

/* Lists of jobs */
.jobs a, .requests a { color: inherit; font-weight: 600; text-decoration-color: var(--border) }
.wall-card .badge { justify-self: start }
.my-jobs { margin-bottom: 1.5rem }
nav .badge.danger { background: var(--drill); color: var(--paper) }

/* The log */
.log a { color: inherit; text-decoration-color: var(--border) }
