/* The page has three layouts: desk, upright and sideways. Each has a block at the foot of this file,
   and every window gets just one. What comes before them is for all three. */
@import "stet/look";
@palette { color: #7a4524; gray: warm }

:root {
  --paper: #f1e7cf;
  --panel: #f9f2e0;
  --card-paper: #fffaee;
  --ink: #3b2d24;
  --faded: #6f5d4b;
  --rule: #d6c7a4;
  --radius: 6px;
  --font-sans: "Iowan Old Style", "Palatino Linotype", Palatino, Georgia, serif;
  --font-heading: var(--font-sans);
}

body { margin: 0; color: var(--ink); background: var(--paper); }
main { color: var(--ink); background: var(--paper); }

/* The header */
main > header { grid-area: top; display: flex; flex-wrap: wrap; align-items: center; justify-content: space-between; gap: 6px 16px; padding: 8px 14px 2px; }
h1 { margin: 0; font-size: 1.3rem; font-style: italic; }
.week, .pace { display: flex; flex-wrap: wrap; align-items: center; gap: 3px; }
.pace { gap: 8px; }
.pace > [aria-pressed=true] { background: var(--ink); color: white; }
.week time { min-width: 7.6em; font-variant-numeric: tabular-nums lining-nums; }
.day { display: inline-block; min-width: 2.7em; padding: 1px 4px 0; border-bottom: 3px solid var(--day); border-radius: 4px 4px 1px 1px; background: color-mix(in srgb, var(--day) 20%, white); color: var(--ink); font-size: 0.8rem; line-height: 1.35; text-align: center; }
.week .day { padding-block: 4px 2px; font-size: 0.9rem; }
[aria-current=date] .day { background: color-mix(in srgb, var(--day) 72%, black); color: white; }
.week:has([aria-pressed=true]) [aria-pressed=false] { opacity: 0.55; }
.week [aria-pressed=true] .day { outline: 2px solid var(--ink); }

/* The map */
.map { grid-area: map; position: relative; overflow: hidden; anchor-name: --map; }
.map canvas { position: absolute; inset: 0; width: 100%; height: 100%; touch-action: none; cursor: crosshair; }
.map canvas.looking { cursor: grab; }
.no-gpu { position: absolute; inset: 40% 0 auto; text-align: center; }

.labels { position: absolute; inset: 0; pointer-events: none; user-select: none; }
.labels span { position: absolute; translate: -50% 0; padding: 0 4px; border-radius: 3px; background: color-mix(in srgb, var(--panel) 80%, transparent); font-size: 0.85rem; line-height: 1.2; white-space: nowrap; animation: appear 0.8s; }
.labels .rank-fair { font-size: 0.72rem; font-style: italic; }
.labels .rank-town { font-weight: bold; }
.labels .rank-borough { font-weight: bold; letter-spacing: 0.08em; font-variant: small-caps; font-size: 1rem; outline: 1px solid var(--faded); }
.labels .crowded { visibility: hidden; animation: none; }
.labels.distant span { font-size: 0.6rem; }
.labels.distant .rank-fair { display: none; }
@keyframes appear { from { opacity: 0; } }

.keys { display: none; position: absolute; inset: 0; pointer-events: none; }
canvas:focus-visible ~ .keys { display: block; }
.keys span { position: absolute; aspect-ratio: 1; translate: -50% -50%; border-radius: 50%; outline: 2px solid var(--ink); box-shadow: 0 0 0 4px white; }
.keys p { position: absolute; top: 8px; left: 50%; translate: -50% 0; width: max-content; max-width: 90%; margin: 0; padding: 2px 8px; border-radius: var(--radius); background: var(--panel); font-size: 0.85rem; }

/* The tools */
.tools { grid-area: tools; display: flex; flex-wrap: wrap; align-items: center; justify-content: space-between; gap: 4px 12px; padding: 2px 14px 6px; }
.tools .segmented { flex-wrap: wrap; max-width: 100%; }
.tools p { flex-basis: 100%; margin: 0; color: var(--faded); font-style: italic; }
.restart { display: flex; flex-wrap: wrap; gap: 6px; white-space: nowrap; }

/* The panel. Each layout says how large its sections are, and what scrolls. */
aside { grid-area: side; min-height: 0; background: var(--panel); }
aside section { min-height: 0; padding: 10px 14px; }
aside section + section { border-top: 1px solid var(--rule); }
aside h2 { margin: 0 0 4px; font-size: 1.1rem; font-variant: small-caps; letter-spacing: 0.04em; }
aside p { margin: 0 0 6px; }
aside ol { margin: 0; padding: 0; list-style: none; }
aside li { display: flex; align-items: center; gap: 4px; margin: 0; padding: 3px 0; line-height: 1.2; }
aside small { display: block; color: var(--faded); }
.rounds, .unserved { padding-block: 6px 0; }

/* The portrait or card that's open */
#chosen { background: var(--card-paper); outline-offset: -2px; }
#chosen-title { scroll-margin-block: 1rem 8rem; }
.portrait > button { margin-top: 6px; }
.sending { display: flex; flex-wrap: wrap; column-gap: 6px; }
.sending p { flex-basis: 100%; font-weight: bold; }
.sending p:empty { margin: 0; }
.sending > button { margin-bottom: 6px; }
.destinations small { margin-left: auto; font-style: italic; }
.place-card ~ .markets { min-height: min(8rem, 25%); }
.place-card { padding-top: 0; scroll-padding-top: 2.5rem; }
.place-card > header { position: sticky; top: 0; z-index: 3; display: flex; align-items: center; justify-content: space-between; padding-top: 6px; background: inherit; }
.place-card h3 { margin: 4px 0 2px; font-size: 0.95rem; }
.place-card table { margin-bottom: 4px; }
.place-card :is(table, thead, tr, th, td) { height: auto; background: none; box-shadow: none; }
.place-card :is(th, td) { padding-block: 1px; line-height: 1.25; }
.place-card td { border: 0; }
.place-card td:last-child { font-variant-numeric: tabular-nums lining-nums; }
.place-card summary { padding-block: 2px; }

/* A crowded chart gives just its first and last weeks, and the figure of its highest. */
.chart { display: flex; height: 5.5rem; margin-bottom: 1.3rem; border-bottom: 1px solid var(--faded); font-size: 0.7rem; font-variant-numeric: lining-nums; }
.chart li { position: relative; flex: 1; align-items: end; min-width: 0; max-width: 3rem; padding: 1.1rem 0.5px 0; }
.chart .column { position: relative; width: 100%; background: #b98a5e; }
.chart :is(b, small) { position: absolute; left: 50%; translate: -50% 0; font-size: inherit; font-weight: normal; }
.chart b { bottom: 100%; background: color-mix(in srgb, var(--card-paper) 80%, transparent); }
.chart small { top: calc(100% + 3px); }
.chart:not(.roomy) :is(li:not(.highest) b, li:not(:first-child, :last-child) small) { display: none; }
.chart .painted, .legend::before { background: repeating-linear-gradient(-45deg, #1c6fd188 0 2px, transparent 2px 5px); }
.chart .painted .column { background: #1c6fd1; }
.legend { color: var(--faded); font-size: 0.85rem; }
.legend::before { content: ""; display: inline-block; width: 1em; height: 1em; margin-right: 6px; vertical-align: -0.15em; }

/* The panel's lists */
.advice { font-weight: bold; }
.markets li { padding: 0; }
.markets li button { display: flex; flex: 1; flex-wrap: wrap; align-items: center; justify-content: start; gap: 0 4px; margin-inline: -6px; padding: 3px 6px; border-radius: var(--radius); line-height: 1.2; text-align: start; }
.markets li button:is(:hover, [aria-current=true]) { background: var(--paper); }
.markets li b { flex: 1; }
.markets li small { flex-basis: 100%; }
.chronicle li { align-items: baseline; }
.chronicle small { flex: 0 0 4.2em; }

/* Messages cover no control, so they go on the map, above its buttons, and can be clicked through. */
.toasts { position-anchor: --map; --toasts-inset: calc(anchor(top, 0px) + 6px) auto calc(anchor(bottom, 50%) + 48px) 8px; width: min(28rem, anchor-size(width, 100vw) - 16px); height: auto; max-height: none; margin: 0; padding: 0; justify-content: start; align-content: start; overflow: clip; overflow-clip-margin: 6px; pointer-events: none; }
.toast { margin: 0 0 2px; padding-block: 0; font-size: 0.85rem; line-height: 1.2; pointer-events: none; }
.toast button { pointer-events: auto; }

/* DESK: wider than 800 pixels, and taller than 500.
   The header, the map and the tools are at the left, and the panel has the whole height at the
   right. The page doesn't scroll, and each of the panel's sections scrolls by itself. */
@media (width > 800px) and (height > 500px) {
  main { display: grid; grid-template: "top side" auto "map side" minmax(0, 1fr) "tools side" auto / minmax(0, 1fr) auto; height: 100dvh; }

  /* In a narrow window, a second row of tools would take its height from the map. */
  @media (width <= 900px) {
    .tools .segmented button { gap: 4px; padding-inline: 5px; }
  }

  aside { display: flex; flex-direction: column; width: 19rem; border-left: 1px solid var(--rule); }
  aside section { overflow-y: auto; }
  .rounds { flex: none; }
  .portrait { min-height: 21rem; }
  .place-card { min-height: min(21rem, 50%); max-height: 72%; }
  .markets { flex: 3; }
  .unserved { flex: none; max-height: min(5.5rem, 12%); }
  .chronicle { flex: 2; }

  /* The chronicle has no controls, so messages go there when it's tall enough and no card is open. */
  @media (width >= 801px) and (height >= 651px) {
    .chronicle { anchor-name: --chronicle; }
    main:not(:has(#chosen)) .toasts { position-anchor: --chronicle; --toasts-inset: anchor(top, 60%) 8px 8px auto; width: calc(19rem - 16px); justify-content: end; align-content: end; }
    main:not(:has(#chosen)) .toast { padding-block: 4px; pointer-events: auto; }
  }
}

/* UPRIGHT: at most 500 pixels wide, or at most 800 wide and taller than 500.
   The header, the map, the tools and the panel are in one column. The page scrolls under the map,
   which stays in sight to hold the messages. It takes every swipe, so it leaves half of the window
   to scroll by. */
@media (width <= 500px), (width <= 800px) and (height > 500px) {
  :root { --map-height: min(80vw, 50svh); scroll-padding-top: var(--map-height); }
  main { display: flex; flex-direction: column; min-height: 100dvh; }
  .week time { flex-basis: 100%; }
  .map { position: sticky; top: 0; z-index: 4; height: var(--map-height); background: var(--paper); }
  .tools .segmented button { flex-direction: column; gap: 0; height: auto; min-width: 0; padding: 4px 7px; font-size: 0.75rem; }

  aside { display: flex; flex: auto; flex-direction: column; }
  aside section { overflow-y: auto; }
  .rounds, .unserved { flex: none; max-height: 22rem; }
  .portrait { min-height: 21rem; }
  .place-card { flex: none; }
  .place-card td { padding-block: 5px; }
  .markets { flex: 3; max-height: 22rem; }
  .chronicle { flex: 2; max-height: 22rem; }
}

/* SIDEWAYS: wider than 500 pixels, and at most 500 tall.
   The map and the tools are at the left. The header is above the panel at the right, which leaves
   the map its height, and the controls are tighter. Only the panel scrolls, as a whole. */
@media (width > 500px) and (height <= 500px) {
  main { display: grid; grid-template: "map top" auto "map side" minmax(0, 1fr) "tools side" auto / minmax(0, 1fr) 19rem; height: 100dvh; }
  main > header { gap: 3px 2px; padding: 4px 6px; border: solid var(--rule); border-width: 0 0 1px 1px; }
  h1 { flex: 1 0 58%; font-size: 1rem; }
  .week { display: contents; }
  .week time { font-size: 0.85rem; text-align: end; }
  .pace { flex-basis: 100%; justify-content: space-between; gap: 2px; }
  .pace > button, .restart > * { height: 36px; min-height: 0; padding-block: 0; font-size: 0.85rem; }
  .pace > button, .restart button { padding-inline: 6px; }
  .pace .segmented button { height: 30px; min-height: 0; min-width: 0; padding-inline: 7px; }

  .tools { gap: 3px 6px; padding: 3px 6px; }
  .tools .segmented { flex: 1 17rem; flex-wrap: nowrap; }
  .tools .segmented button { flex: auto; flex-direction: column; gap: 0; height: auto; min-width: 0; padding: 4px 1px; font-size: 0.75rem; }
  .tools p { font-size: 0.75rem; line-height: 1.15; }
  .restart { flex: 1 15rem; flex-wrap: nowrap; gap: 3px; min-width: 0; }
  .restart select { flex: 1; width: 0; min-width: 0; text-overflow: ellipsis; }

  aside { overflow-y: auto; scroll-padding-top: 2.5rem; border-left: 1px solid var(--rule); }
  .place-card td { padding-block: 5px; }
}
