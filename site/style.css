@import "stet/look";

/* The build works out the page's colors from this one. `stet doc PAGE-PARTS.look` has the other settings, and the classes. */
@palette { color: #4f46e5 }

.whoami { flex-wrap: nowrap; justify-content: space-between }
.whoami a { display: flex; align-items: center; gap: 0.5rem; min-width: 0; color: inherit; text-decoration: none }
.fields { display: grid; gap: 1rem; grid-template-columns: repeat(auto-fit, minmax(9rem, 1fr)) }
.two-lines { display: grid; line-height: 1.3; padding-block: 0.25rem }
.role { text-transform: capitalize }
.form-card { max-width: 28rem }
label [role=combobox] { width: 100% }
dialog.roomy { width: 42rem }

.membership-fields { display: grid; gap: 0.75rem; grid-template-columns: 1fr 1fr 1fr auto; align-items: start }
.membership-fields > button { margin-top: 1.6rem }

@media (width < 40rem) {
  .membership-fields { grid-template-columns: 1fr 1fr; padding-top: 0.75rem; border-top: 1px solid var(--border) }
  .membership-fields > button { grid-area: 1 / 2; justify-self: end }
}

/* A list of events, down a line. */
.history { list-style: none; margin: 0; padding: 0 }
.history li { position: relative; padding: 0 0 1rem 1.25rem; border-left: 2px solid var(--border); margin-left: 0.25rem }
.history li:last-child { border-color: transparent; padding-bottom: 0 }
.history li::before {
  content: ""; position: absolute; left: -6px; top: 0.35rem; width: 10px; height: 10px;
  border-radius: 50%; background: var(--input);
}
.history .address { white-space: normal; overflow-wrap: anywhere }
.history p { margin: 0; overflow-wrap: anywhere }

.refusal { display: grid; justify-items: center; gap: 1rem; max-width: 30rem; margin: 18vh auto 0; padding: 1rem; text-align: center }
.refusal > svg { width: 3rem; height: 3rem; color: var(--primary-text) }

.welcome { display: grid; place-content: center; align-items: center; gap: 2rem 4rem; min-height: 100dvh; padding: 1.5rem; grid-template-columns: repeat(auto-fit, minmax(min(18rem, 100%), 24rem)) }
.welcome > header svg { width: 3rem; height: 3rem; color: var(--primary-text) }
.welcome > header p { margin-top: 0.75rem; font-size: 1.125rem }
.welcome .product { font-size: 2.25rem; font-weight: 700; line-height: 1.1 }
.sign-in { width: 100%; max-width: 24rem; margin-inline: auto }
.signed-out { visibility: hidden }
.sign-in-again { width: 26rem; border: 0; background: none; box-shadow: none }
.sign-in-again[open] { display: grid; gap: 1rem }
.sign-in-again > .row { order: -1 }
.sign-in-again::backdrop { background: var(--background) }
fieldset[name=code] { display: contents }

/* Shifts */
.period { display: inline-flex; vertical-align: middle; align-items: center; gap: 0.375rem; white-space: nowrap }
.period-day svg { color: light-dark(#b45309, #fbbf24) }
.period-evening svg { color: light-dark(#be185d, #f9a8d4) }
.period-night svg { color: var(--primary-text) }

.period-choices { display: grid; grid-template-columns: repeat(3, 1fr); gap: 0.5rem; padding: 0; border: 0 }
.period-choices label {
  position: relative; display: grid; grid-template-columns: 1fr; justify-items: center; gap: 0.125rem; padding: 0.625rem 0.25rem;
  border: 1px solid var(--border); border-radius: var(--radius); cursor: pointer;
}
.period-choices label small { grid-column: 1 }
.period-choices label:has(:checked) { border-color: var(--ring); background: var(--selected) }
.period-choices label:has(:focus-visible) { outline: 2px solid var(--ring); outline-offset: 2px }
.period-choices input { position: absolute; inset: 0; width: 100%; height: 100%; margin: 0; opacity: 0; cursor: pointer }

.remarks { display: grid; justify-items: start; gap: 0.125rem; max-width: 26rem; padding-block: 0.25rem }
.remarks p { margin: 0; font-size: 0.875em; overflow-wrap: anywhere }
.returned-shift { display: flex; flex-wrap: wrap; align-items: center; gap: 0.5rem; padding: 0.75rem 1rem; border: 0; background: var(--warning-soft) }
.returned-shift > div { flex: 1 1 16rem; overflow-wrap: anywhere }
.returned-shift a { color: var(--warning); font-weight: 600 }
.returned-shift p { margin: 0 }
.rates { list-style: none; margin: 0; padding: 0.25rem 0 }
.rates small { white-space: nowrap }
.decision { display: flex; justify-content: end; gap: 0.25rem }
.facts dd { font-size: 1.125rem }

.count { margin-inline-start: auto; padding: 0 0.4rem; border-radius: 1rem; background: var(--primary); color: var(--primary-foreground); font-size: 0.75rem; font-weight: 600; line-height: 1.25rem }

@media (width <= 48rem) {
  .shell nav a { position: relative }
  .shell > header nav:has(> :nth-child(8)) a { font-size: min(0.6875rem, 2.5vw) }
  .count { position: absolute; top: 0; left: calc(50% + 0.25rem); padding: 0 0.3rem; font-size: 0.6875rem; line-height: 1rem }
}

.getting-started { max-width: 34rem }
.getting-started ol { display: grid; gap: 0.625rem; margin: 0; padding: 0; list-style: none }
.getting-started li { display: flex; align-items: center; gap: 0.625rem }

/* Standings. Teal and orange can be told apart by most people who are color-blind. */
:root { --ahead: light-dark(#0f766e, #2dd4bf); --behind: light-dark(#c2410c, #fb923c) }
.ahead { --tone: var(--ahead); color: var(--ahead) }
.behind { --tone: var(--behind); color: var(--behind) }

.stepper { display: flex; align-items: center; gap: 0.75rem; white-space: nowrap }
.stepper a:not([href]) { opacity: 0.35; pointer-events: none }

td.balance-cell { width: 40% }
.balance { display: grid; grid-template-columns: minmax(3rem, 1fr) 3.25rem; align-items: center; gap: 0.5rem }
.balance-track { position: relative; height: 1.75rem; background: linear-gradient(var(--input) 0 0) center / 1px 100% no-repeat }
.balance-bar { position: absolute; inset-block: 0.3rem; background: var(--tone) }
.ahead .balance-bar { left: 50%; border-radius: 0 4px 4px 0 }
.behind .balance-bar { right: 50%; border-radius: 4px 0 0 4px }

td.heat-cell { width: 7%; padding: 2px }
.heat {
  display: block; padding: 0.4rem 0.625rem; border-radius: 4px; color: var(--foreground); text-decoration: none;
  background: color-mix(in oklab, color-mix(in oklab, var(--tone, transparent) 42%, transparent) var(--strength, 0%), transparent);
}
a.heat:hover { outline: 2px solid var(--ring) }

/* The rota and the schedule. These go by the room that they have, which the side bar takes from. */
.seat-table table { table-layout: fixed }
.seat-table th:first-child { width: 7rem }
.seat-table tr { column-gap: 1.25rem }
.seat-table td { padding-block: 0.25rem; vertical-align: baseline; white-space: normal }
.seat-table td.seats { flex-basis: 30% }
.weekday { display: inline-block; min-width: 2em }

/* A name goes under its post if their words don't fit side by side. Only a word that's wider than the seat is broken. */
.seat { contain: inline-size; display: flex; flex-wrap: wrap; align-items: baseline; gap: 0.125rem 0.5rem; padding-block: 0.25rem; line-height: 1.3; overflow-wrap: break-word }
.seat + .seat { border-top: 1px dashed var(--border) }
.seat > * { max-width: 100% }
.seat > small { flex: 0 1 6.5rem }
.seat > div { flex: 1 1 5.5rem }

/* This is the table's own width, since it's `in-pane`. */
@container (width < 34rem) {
  .seat-table td.seats { flex-basis: 100%; padding-bottom: 0 }
  .seat-table td.seats::before { font-weight: 600 }
}

.claimant { margin: 0 }
.claimant a { color: inherit; text-decoration: none }
.claimant a:hover { text-decoration: underline }
.claimant.mine { color: var(--primary-text); font-weight: 600 }
.unclaimed-seat { padding: 0 0.5rem; border: 1px dashed var(--input); border-radius: 4px; color: var(--muted-foreground); font-size: 0.8125rem }
.unclaimed-seat:hover { border-color: var(--ring); color: var(--primary-text) }

/* The schedule */
#schedule .seat small { display: block }
#schedule tr:has(#today) { --row-background: var(--selected) }
#today { scroll-margin-top: 5rem }  /* to clear the bar on a phone */
.empty-seat { padding: 0.125rem 0.625rem; border: 1px dashed var(--warning); border-radius: 4px; background: var(--warning-soft); color: var(--warning); font-size: 0.8125rem }
button.empty-seat:hover { border-style: solid }
.trade { display: grid; gap: 0.25rem; overflow-wrap: anywhere }
.trade p { margin: 0 }

/* An institute's year */
.legend { display: flex; align-items: center; gap: 0.375rem; font-size: 0.8125rem }
.legend span { width: 0.75rem; height: 0.75rem; border-radius: 2px; background: var(--tone) }
.legend span + span { margin-inline-start: 0.625rem }
.legend .share { width: 1.125rem; height: 2px; background: var(--foreground) }

.month-chart { display: grid; grid-template-columns: repeat(12, minmax(0, 1fr)) }
.month-chart > * { display: grid; align-content: start; text-align: center; text-decoration: none; font-size: 0.8125rem }
.month-chart a { color: inherit; border-radius: 4px }
.month-chart a:hover { background: var(--muted) }
.plot { position: relative; height: 11rem; margin-block: 0.5rem 0.375rem; border-bottom: 1px solid var(--input) }
.plot .earned { position: absolute; inset: auto 26% 0; border-radius: 4px 4px 0 0; background: var(--tone, var(--input)); opacity: 0.8 }
.plot .share { position: absolute; inset-inline: 12%; height: 2px; margin-bottom: -1px; background: var(--foreground) }

td.timeline-cell { width: 42% }
.timeline {
  position: relative; height: 1.25rem; border-right: 1px solid var(--border);
  background: linear-gradient(to right, var(--border) 1px, transparent 1px) 0 / calc(100% / 12) 100%;
}
.timeline span { position: absolute; inset-block: 0.375rem; min-width: 3px; border-radius: 4px; background: var(--chart-1) }

@media (width < 40rem) {
  .balance { grid-template-columns: minmax(2rem, 1fr) 2.5rem; gap: 0.25rem }
  :is(#year, #division, #outlook) :is(th, td) { padding-inline: 0.25rem }
  :is(#year, #division, #outlook) .badge, #outlook .balance-track { display: none }
  #outlook .balance { grid-template-columns: 1fr }
  #outlook th svg { display: none }
  button.empty-seat { min-height: 2.25rem; padding-inline: 1.25rem }
}
