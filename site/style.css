@import "stet/look";

@palette { color: #b02e22 }

:root {
  --font-sans: Georgia, "Liberation Serif", serif;
  --font-heading: var(--font-sans);
  --radius: 6px;
  --paper: #f8efd8;
  --ink: #35241a;
  --faded-ink: #75604b;
  --leather: #2f2017;
  --stitch: #6b4e37;
  --sand: #cdb690;
  --gold: #f3c35b;
  --mount: #c62f22;
  --fresh: #1d6fa5;
  --met: #7fd67a;
}

/* The frame */

.game {
  position: fixed;
  inset: 0;
  display: grid;
  grid-template: minmax(11rem, 1fr) auto / minmax(0, 1fr);
  overflow-y: auto;
  background: var(--leather);
  color: var(--ink);
  font-variant-numeric: lining-nums tabular-nums;
  outline: none;
}
.game p { margin: 0; }
:is(.setting-out, dialog footer, .change, .tempo) button:not(.primary) { background: #e9d8ae; color: var(--ink); }
:is(.setting-out, dialog footer, .change, .tempo) button:not(.primary):hover { background: var(--sand); }
.stage { position: relative; overflow: hidden; }
.stage canvas { position: absolute; width: 100%; height: 100%; }

/* The title */

.title { position: absolute; inset: 5% 1rem auto; text-align: center; }
.title p {
  color: var(--ink);
  font-size: 0.85rem;
  letter-spacing: 0.25em;
  text-transform: uppercase;
}
.title h1 {
  color: var(--ink);
  font-size: clamp(2rem, min(11vw, 10vh), 6rem);
  line-height: 1;
  letter-spacing: 0;
}
.title em { display: block; color: #96231a; font-size: 0.62em; }

.briefing {
  display: grid;
  grid-template-columns: auto auto;
  gap: 0.9rem 3rem;
  justify-content: center;
  padding: 1.25rem 1.5rem 1.5rem;
  border-top: 4px double var(--stitch);
  background: var(--paper);
}
.pitch { font-size: 1.15rem; }
.setting-out {
  grid-area: 1 / 2 / 3;
  display: grid;
  grid-template-columns: 1fr auto auto;
  gap: 0.5rem;
  align-content: center;
  align-items: start;
}
.setting-out label {
  display: flex;
  flex-wrap: wrap;
  gap: 0 0.4rem;
  align-items: center;
  width: 8rem;
}
.setting-out input { width: 4.75rem; }
.setting-out .primary {
  grid-column: span 2;
  justify-self: stretch;
  min-height: 3rem;
  font-size: 1.25rem;
}
.setting-out .practice { place-self: stretch; }

.how {
  display: grid;
  grid-template-columns: repeat(4, auto);
  gap: 0.75rem 1.5rem;
  margin: 0;
  padding: 0;
}
.how li { margin: 0; font-size: 1rem; list-style-position: inside; }
.how li::marker { color: var(--mount); font-weight: bold; }
.how li > span {
  display: flex;
  flex-wrap: wrap;
  gap: 0.3rem;
  align-items: center;
  margin-top: 0.25rem;
  color: var(--faded-ink);
  white-space: nowrap;
}
.how kbd kbd {
  min-width: 1.6rem;
  border: 1px solid var(--sand);
  background: #fffaf0;
  color: var(--ink);
  font-size: 0.9rem;
  text-align: center;
}

/* The clock and the map */

.top-bar {
  position: absolute;
  inset: 0.75rem 0.75rem auto;
  display: flex;
  gap: 0.5rem;
  align-items: start;
}
.top-bar button { border: 0; background: var(--paper); color: var(--ink); touch-action: none; }
.clock {
  display: grid;
  width: 6.5rem;
  padding: 0.35rem 0;
  border-radius: var(--radius);
  background: var(--paper);
  text-align: center;
}
.clock b { font-size: 1.7rem; line-height: 1.05; }
.clock small { color: var(--faded-ink); }
.clock small + small { font-size: 0.7rem; line-height: 1.1; }

.route-map {
  position: relative;
  flex: 1;
  margin: 1.05rem 1.25rem 0;
  border-top: 3px dotted var(--paper);
}
.route-map i, .route-map .mail {
  position: absolute;
  top: -1.5px;
  translate: -50% -50%;
  border: 2px solid var(--paper);
  border-radius: 50%;
}
.route-map i { width: 1rem; height: 1rem; background: var(--fresh); }
.route-map .changed { background: #3f9a45; }
.route-map .missed { background: var(--ink); scale: 0.7; }
.route-map .mail { display: grid; padding: 0.25rem; background: var(--mount); color: white; }
.route-map small {
  position: absolute;
  top: 1rem;
  right: -0.75rem;
  padding: 0 0.5rem;
  border-radius: 1rem;
  background: var(--paper);
  color: var(--ink);
  white-space: nowrap;
}

/* What the page says */

.hint {
  --hint-size: clamp(1rem, min(5vw, 3.2vh), 1.6rem);
  position: absolute;
  top: max(3.75rem, 17%);
  left: 50%;
  translate: -50%;
  padding: 0.2em 0.9em;
  border-radius: 2em;
  background: rgb(47 32 23 / 0.82);
  color: var(--paper);
  font-size: var(--hint-size);
  white-space: nowrap;
}
.hint.long { font-size: min(var(--hint-size), 4.2vw); }
.hint.ready { background: var(--met); color: var(--ink); font-weight: bold; scale: 1.2; }

/* The news lies on the dashboard's top margin and the verge, where there's nothing to hide. It
   shows only during a ride, since it would float over a dialog. */
.toasts {
  --toasts-inset: 0.25rem 0 auto 0;
  width: max-content;
  max-width: calc(100vw - 1rem);
  margin: 0 auto;
  padding: 0;
  pointer-events: none;
}
@supports (anchor-name: --panel) {
  .toasts { --toasts-inset: auto 0 anchor(--panel top) 0; }
}
.toast {
  min-height: 0;
  margin-bottom: 1px;
  padding: 0.2em 0.7em;
  background: var(--paper);
  color: var(--ink);
  font-size: 1.05rem;
  line-height: 1.1;
  text-align: center;
  text-wrap: balance;
  animation: none;
  transition: none;
}
.toast :is(button, kbd), .game:has(dialog, .briefing) .toast { display: none; }

/* The dashboard */

.dashboard {
  display: grid;
  grid-template: "stride panel reins" 8.5rem / 11rem minmax(0, 46rem) 15rem;
  gap: 0.6rem 1.5rem;
  justify-content: center;
  padding: 0.8rem 1rem;
  outline: 1px dashed var(--stitch);
  outline-offset: -5px;
  color: var(--paper);
  user-select: none;
  -webkit-user-select: none;
}
.pad { display: grid; gap: 0.35rem; touch-action: none; }
.stride-pad { grid-area: stride; grid-template: 1fr 1fr / 1fr 1fr; }
.rein-pad { grid-area: reins; grid-template: 1fr 1fr / 1fr 1.25fr 1fr; }
.control.step { grid-column: span 2; }
.control.rein { grid-area: 1 / 1 / 3; }
.control.urge { grid-area: 1 / 3 / 3; }
.control {
  display: grid;
  gap: 0.15rem;
  place-content: center;
  place-items: center;
  min-width: 0;
  border: 1px solid var(--stitch);
  border-radius: var(--radius);
  background: #473123;
  color: var(--paper);
  font-size: 0.9rem;
  line-height: 1.1;
  text-align: center;
}
.control[aria-pressed="true"], .control.step:active { background: var(--gold); color: var(--ink); }
.control.ready { background: var(--met); color: var(--ink); box-shadow: 0 0 1rem var(--met); }

.panel {
  grid-area: panel;
  anchor-name: --panel;
  display: grid;
  grid-template: auto minmax(0, 1fr) / repeat(3, minmax(0, 1fr));
  gap: 0.35rem;
  container-type: inline-size;
}
.last-leg { grid-column: span 3; place-self: center; font-size: 1.6rem; }
.horses { grid-column: span 3; display: grid; grid-template-columns: 1fr 1fr; gap: 1.25rem; }
.panel .mount { --color: #ff7a63; }
.panel .fresh { --color: #6ebdf2; }
.horse { display: grid; grid-template-columns: 13rem 1fr; font-size: 1rem; }
.horse small { color: var(--sand); font-size: 0.8em; }
.horse b { color: var(--color); }
.level { display: flex; gap: 0.4rem; align-items: center; color: var(--sand); font-size: 0.85rem; }
.level span { flex: 1; height: 0.5rem; overflow: hidden; border-radius: 1rem; background: #54402f; }
.level i { display: block; height: 100%; background: var(--color); }

.gauge {
  display: grid;
  grid-template: auto minmax(0, 1fr) auto / auto auto;
  align-items: baseline;
  padding: 0.25rem 0.5rem 0.15rem;
  border: 1px solid var(--stitch);
  border-radius: var(--radius);
  background: #1e140e;
  line-height: 1.3;
}
.gauge :is(h2, p), .horse p { white-space: nowrap; }
.gauge.met { border-color: var(--met); background: #1d3319; color: var(--met); }
.gauge h2 { margin: 0; color: inherit; font-size: 1rem; }
.gauge .reading { font-size: 1.1rem; font-weight: bold; text-align: right; }
.gauge .limit { grid-column: span 2; color: var(--sand); font-size: 0.9rem; text-align: center; }
.gauge svg { grid-column: span 2; align-self: stretch; width: 100%; height: 100%; }
.gauge .zone { fill: var(--met); opacity: 0.28; }
.gauge :is(.mount, .fresh) {
  fill: none;
  stroke: var(--color);
  stroke-width: 2.5;
  stroke-linecap: round;
}
.gauge circle:is(.mount, .fresh) { stroke-width: 4; }

@container (max-width: 42rem) {
  .horse {
    grid-template-columns: minmax(0, 1fr);
    overflow: hidden;
    font-size: 0.9rem;
    line-height: 1.15;
  }
}

@container (max-width: 32rem) {
  .horses { gap: 0.5rem; }
  .horse p { font-size: min(0.9rem, 4.2cqi); white-space: normal; }
  .horse small { font-size: 0.85em; white-space: nowrap; }
  .gauge { padding-inline: 0.25rem; }
  .gauge :is(h2, .reading) { font-size: min(0.75rem, 3.2cqi); }
  .gauge .limit { font-size: min(0.75rem, 4cqi); }
}

/* Dialogs */

dialog { background: var(--paper); color: var(--ink); font-size: 1rem; }
dialog footer { flex-wrap: wrap; background: var(--paper); }
dialog h2 { font-size: 1.6rem; }
.logbook :is(table, tr, th, td) { --row-background: var(--paper); background-color: var(--paper); }
.logbook :is(th, td) { padding-inline: 0.25rem; }
.paused .how { grid-template-columns: 1fr 1fr; margin: 1rem 0; }

.tempo { display: flex; gap: 0.35rem; margin-top: 0.75rem; }
.tempo button { flex: auto; height: auto; padding: 0.25rem 0.5rem; line-height: 1.1; white-space: normal; }
/* The second selector outranks the hover color that all these buttons get, so the chosen one stays dark. */
dialog .tempo button[aria-pressed="true"],
dialog .tempo button[aria-pressed="true"]:hover { background: var(--ink); color: var(--paper); }

.stations ol { display: grid; gap: 0.35rem; margin: 0.75rem 0; padding: 0; list-style: none; }
.stations li { margin: 0; }
.stations li button {
  display: grid;
  grid-template-columns: auto auto;
  justify-content: space-between;
  align-items: baseline;
  width: 100%;
  padding: 0.35rem 0.6rem;
  border: 1px solid var(--sand);
  border-radius: var(--radius);
  background: #efe0bb;
  line-height: 1.25;
  text-align: left;
}
.stations li button:hover { background: var(--sand); }
.stations li small { grid-column: span 2; color: var(--faded-ink); font-size: 0.9rem; }

/* The delivery slip, and the card after a try */

dialog.try-card { width: min(40rem, 100vw - 1rem); max-width: none; }
dialog.slip {
  width: min(62rem, 100vw - 1rem);
  max-width: none;
  border: 8px solid;
  border-image: repeating-linear-gradient(-45deg, var(--mount) 0 14px, var(--paper) 0 24px, var(--fresh) 0 38px, var(--paper) 0 48px) 8;
  border-radius: 0;
}
:is(.slip, .try-card)::backdrop { background: rgb(40 20 30 / 0.25); backdrop-filter: none; }
:is(.slip, .try-card) header {
  display: flex;
  flex-wrap: wrap;
  gap: 0.5rem 1.5rem;
  align-items: center;
  padding-bottom: 0.9rem;
  border-bottom: 4px double var(--stitch);
  outline: none;
}
:is(.slip, .try-card) hgroup { flex: 1 1 16rem; }
:is(.slip, .try-card) hgroup p {
  color: var(--faded-ink);
  font-size: 0.85rem;
  letter-spacing: 0.15em;
  text-transform: uppercase;
}
:is(.slip, .try-card) h2 { font-size: clamp(1.4rem, 4vw, 2rem); }
.total { font-size: clamp(2.2rem, 6vw, 3.2rem); font-weight: bold; line-height: 1; }
.stamp {
  display: grid;
  padding: 0.2rem 0.8rem;
  rotate: -6deg;
  border: 4px double;
  border-radius: var(--radius);
  color: #2b7034;
  line-height: 1.15;
  text-align: center;
}
.stamp.late { color: var(--mount); }
.stamp b { font-size: 1.5rem; font-variant-caps: small-caps; letter-spacing: 0.08em; }
.stamp small { color: inherit; }

.changes {
  display: grid;
  grid-template-columns: repeat(auto-fill, minmax(15rem, 1fr));
  gap: 1.1rem 1.5rem;
  margin-top: 1rem;
}
.change { display: flex; flex-direction: column; }
.change button { margin-top: auto; }
.change h3 {
  display: flex;
  justify-content: space-between;
  margin: 0 0 0.25rem;
  font-size: 1.1rem;
}
.change em { color: var(--faded-ink); font-weight: normal; }
.change .seamless { color: #2b7034; font-weight: bold; }
.change :is(.from, .missed) { color: var(--mount); }
.change .to { color: var(--fresh); }
.change svg, .no-prints {
  display: grid;
  width: 100%;
  aspect-ratio: 36 / 13;
  border: 1px solid var(--sand);
  background: #efe0bb;
}
.change .no-prints {
  margin-bottom: 0.4rem;
  place-content: center;
  border-style: dashed;
  background: none;
  color: var(--faded-ink);
  font-style: italic;
}
.change circle { fill: currentColor; stroke: currentColor; stroke-width: 2.5; }
.change .from circle { fill: var(--paper); }
.change .shoe { fill: none; stroke: currentColor; stroke-width: 2.2; stroke-linecap: round; }
.change .leap { stroke: var(--ink); stroke-width: 2.5; }
.change .envelope { fill: none; stroke: white; stroke-width: 1.4; stroke-linejoin: round; }
.scale-bar path { fill: none; stroke: var(--ink); stroke-width: 1.5; }
.scale-bar text { fill: var(--ink); font-size: 17px; }
.change .names { margin: 0.2rem 0; }
.change dl { display: block; margin: 0 0 0.4rem; line-height: 1.25; }
.change dl div { display: flex; justify-content: space-between; align-items: baseline; }
.change dt { color: var(--faded-ink); font-size: 0.9rem; }
:is(.slip, .try-card) dd { margin: 0; }
.tally { display: grid; grid-template-columns: 1fr; gap: 0.5rem; align-content: center; margin: 0; }
.tally div {
  display: flex;
  justify-content: space-between;
  border-bottom: 1px dotted var(--faded-ink);
}
.tally dt { color: var(--faded-ink); font-size: 1rem; }
.tally dd { font-weight: bold; }
.try-card hgroup { flex-basis: auto; }
.try-card .changes { grid-template-columns: repeat(auto-fit, minmax(14rem, 1fr)); }
.change .work-on { margin-top: 0.5rem; color: var(--mount); font-size: 1.2rem; font-weight: bold; }

/* Smaller screens */

@media (max-width: 1050px) {
  .how { grid-template-columns: 1fr 1fr; column-gap: 0.5rem; }
  .dashboard { grid-template-columns: 9rem minmax(0, 1fr) 11rem; column-gap: 0.75rem; }
}

@media (max-width: 700px) and (orientation: landscape) {
  .dashboard { grid-template-columns: 7rem minmax(0, 1fr) 8.5rem; column-gap: 0.4rem; }
  .control { font-size: 0.75rem; }
}

@media (max-width: 800px) and (orientation: portrait) {
  .briefing { grid-template-columns: minmax(0, 1fr); padding: 1rem; }
  .setting-out { grid-area: auto; }
  .dashboard {
    grid-template: "panel panel" 8rem "stride reins" 7.5rem / 4fr 5fr;
    padding-inline: 0.75rem;
  }
}

/* A message can take two lines here, so the dashboard's margin moves to its top. */
@media (max-width: 520px) {
  .dashboard { padding-block: 1.15rem 0.45rem; }
  .toast { padding-block: 1px; font-size: 0.8rem; line-height: 1.05; }
}

/* There's little sky on a small phone. The lamps are drawn no higher than the top bar's foot. */
@media (max-width: 520px) and (max-height: 700px), (max-height: 500px) {
  .top-bar { inset: 0.25rem 0.25rem auto; gap: 0.25rem; }
  .clock { padding: 0.1rem 0; }
  .clock b { font-size: 1.25rem; }
  .clock small { font-size: 0.75rem; line-height: 1.05; }
  .route-map { margin: 0.65rem 1rem 0; }
  .route-map small { line-height: 1.25; }
  dialog:is(.stations, .try-card) { padding: 0.75rem; }
  .try-card header { column-gap: 0.5rem; padding-bottom: 0.4rem; }
  .try-card .changes { row-gap: 0.5rem; margin-top: 0.5rem; }
  .try-card .tally { gap: 0; }
  .try-card .no-prints { aspect-ratio: auto; padding-block: 0.5rem; }
  .try-card footer { margin-top: 0.5rem; }
}

@media (max-width: 520px) and (500px < height <= 700px) {
  .top-bar { height: 5.1rem; }
  .hint { --hint-size: 1rem; top: 3.5rem; line-height: 1.2; }
  .try-card .tally { grid-template-columns: 1fr 1fr; column-gap: 0.75rem; }
  .try-card .tally :is(dt, dd) { font-size: 0.85rem; }
}

@media (max-height: 500px) {
  .top-bar { height: 1.75rem; }
  .route-map { margin-right: 7rem; }
  .route-map small { inset: -1.5px auto auto calc(100% + 1rem); translate: 0 -50%; }
  .briefing { gap: 0.4rem 1.5rem; padding: 0.6rem 1rem; }
  .setting-out { align-content: start; }
  .title p { display: none; }
  .title h1 { font-size: 1.8rem; }
  .title em { display: inline; font-size: 1em; }
  .hint { top: auto; bottom: 0.1rem; transform-origin: bottom; }
  .pitch { font-size: 1rem; }
  .dashboard { grid-template-rows: 7rem; padding-block: 1.15rem 0.45rem; }
  .toast { padding-block: 1px; font-size: 0.85rem; }
}

@media (pointer: coarse) {
  .control .key, .how kbd { display: none; }
}
