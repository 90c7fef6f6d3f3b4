@import "stet/look";

/* The build works out the page's colors from this one. `stet doc PAGE-PARTS.look` has the other settings, and the classes. */
@palette { color: #17594a; gray: warm }

:root {
  --radius: 0.65rem;
  --font-size: 15px;
  --font-heading: "Iowan Old Style", "Palatino Linotype", Charter, Georgia, serif;
  --background: light-dark(#faf7f0, #151412);
  --muted: light-dark(#f3eee2, #24221e);
  --banknote: linear-gradient(135deg, #12463b, #1b6d5b);
}

/* A word or an amount is only broken if it's longer than a whole line. So nothing here says `overflow-wrap: anywhere`,
   which lets its neighbors squeeze it, and a row that's too full wraps. test/layout.mjs checks the result. */
body, .list > li { overflow-wrap: break-word }
h1 { font-size: min(2rem, 6.4vw) }
h2 { font-family: var(--font-heading); font-size: 1.3rem }
dl, dd { margin: 0 }
dl > div { display: block }
dt { color: var(--muted-foreground) }
.list > li { flex-wrap: wrap; align-items: center; gap: 0.3rem 0.7rem }
.list > li > div { flex: 1 1 6rem; min-width: auto; max-width: calc(100% - 3rem) }
.list > li > div + * { margin-inline-start: auto }
.list > li small { white-space: normal }

/* Each traveler's color. White text can be read on all of them. */
.person-0 { --person: #1b7564 }
.person-1 { --person: #b9502a }
.person-2 { --person: #3d63b0 }
.person-3 { --person: #8f6a0c }
.person-4 { --person: #98458c }
.person-5 { --person: #55751e }
.person-6 { --person: #b73855 }
.person-7 { --person: #56677a }
.face { background: var(--person); color: white }
.headcount { white-space: nowrap }
.travelers .holds { width: fit-content; margin-top: 0.2rem }

/* The frame */
.brand { font-family: var(--font-heading); font-size: 1.3rem; color: var(--primary-text) }
.trip-name { display: flex; flex-direction: column; max-width: 100%; margin: 0; padding-inline: 0.6rem }
.trip-name .closed { align-self: start }
.account-name { min-width: 0; font-size: 0.85rem; text-align: start; white-space: normal }
.shell > header button:has(.account-name) { height: auto; max-width: 100%; padding: 0.1rem 0.3rem }
@media (width <= 48rem) {
  .shell.side > header { flex-wrap: wrap; height: auto; min-height: 3.25rem; gap: 0 0.5rem }
  .trip-name { flex: 1 1 0; min-width: auto; padding-block: 0.3rem; line-height: 1.2 }
}
.flow > .alert { max-width: none }
.flow > section:not(.card) { border-top: 0; padding-top: 0 }

/* Cards */
.panels { display: grid; grid-template-columns: repeat(auto-fit, minmax(min(22rem, 100%), 1fr)); gap: 1rem; align-items: start }
.panels.even { align-items: stretch }
section.card { display: flex; flex-direction: column; gap: 0.75rem; min-width: 0; container-type: inline-size }
section.card > *, .preview > *, .line, :is(.titled, .line) h2, dialog h3 { margin-block: 0 }
.flow > section.card { margin-top: 1rem }
section.card > button { align-self: start }
.invitation, .short-form { width: 100%; max-width: 28rem }
.invitation { margin-inline: auto }
section.invitation > h2 { margin-top: 0.9rem }
.invitation h1 { font-size: min(2rem, 7.5cqi) }
.invitation button { display: block; height: auto; max-width: 100%; padding-block: 0.45rem; white-space: normal }

/* A picture, and then a title with a line under it */
.titled { display: flex; align-items: center; gap: 0.7rem; max-width: 100%; text-align: start }
.titled > :last-child { display: flex; flex-direction: column; min-width: 0; white-space: normal }
td > .titled { margin-block: 0.2rem }
.titled strong { font-weight: 550 }
.titled small { color: var(--muted-foreground) }

/* Forms */
dialog:has(.pair) { width: 30.5rem }
.pair { display: grid; grid-template-columns: repeat(auto-fit, minmax(12.5rem, 1fr)); gap: 0.75rem }
dialog :is(form, label, fieldset), .preview { grid-template-columns: minmax(0, 1fr); min-width: 0 }
dialog select { height: auto; white-space: normal }
dialog h2 { font-size: min(1.3rem, 4.8vw) }
dialog [role=combobox] { width: 100%; max-width: none }
.inline-form { align-items: start }
.inline-form > div { flex: 1 }
.amount input { min-width: 0; font-weight: 600 }
.ticks { display: flex; flex-flow: row wrap; gap: 0.5rem }
.ticks label { grid-template-columns: auto minmax(0, 1fr); max-width: 100%; padding: 0.45rem 0.85rem; border: 1px solid var(--border); border-radius: 2rem; cursor: pointer }
.ticks label:has(:checked) { border-color: var(--primary); background: color-mix(in srgb, var(--primary) 9%, transparent) }
.ticks .field-error { flex-basis: 100% }
.preview { display: grid; gap: 0.4rem; padding: 0.75rem 0.9rem; border-radius: var(--radius); background: var(--muted) }
.line { display: flex; flex-wrap: wrap; align-items: center; gap: 0 0.75rem; font-variant-numeric: tabular-nums }
.line > * { max-width: 100% }
.line > :first-child:not(:last-child) { flex: 1 1 0; min-width: auto }
.line > :last-child { margin-inline-start: auto }
.line.draw + .total { padding-top: 0.4rem; border-top: 1px dashed var(--input) }

/* Money */
.figure { font-size: 1.4rem; font-weight: 650 }
.bar { display: flex; gap: 2px; height: 0.4rem; overflow: hidden; border-radius: 0.3rem; background: var(--muted) }
.bar > * { min-width: 3px; background: var(--person, var(--primary)) }
.dot::before { content: ""; display: inline-block; width: 0.6em; height: 0.6em; margin-inline-end: 0.5em; border-radius: 50%; background: var(--person) }
.draw small { display: inline-block }
.sources { display: grid; gap: 0.2rem; width: min-content; min-width: 7rem; font-size: 0.85rem; white-space: normal }
.category-icon { display: grid; flex: none; place-items: center; width: 2.1rem; height: 2.1rem; border-radius: 0.6rem; background: var(--muted); color: var(--primary-text) }

/* The list of trips. A card's link covers it. */
.trip-cards, .steps { display: grid; grid-template-columns: repeat(auto-fill, minmax(min(19rem, 100%), 1fr)); gap: 1rem; padding: 0; list-style: none }
.trip-cards li { position: relative; display: grid; grid-template-columns: minmax(0, 1fr); gap: 1rem; margin: 0 }
.trip-cards li:hover { outline: 2px solid var(--primary) }
.trip-cards .line { row-gap: 0.4rem }
.trip-cards a { color: inherit; text-decoration: none }
.trip-cards a::after { content: ""; position: absolute; inset: 0 }
.trip-cards dl > div { flex: 1 1 0; max-width: 100% }
.trip-cards dl { display: flex; flex-wrap: wrap; gap: 0.75rem; padding-top: 1rem; border-top: 1px dashed var(--input) }
.faces { display: flex; flex-wrap: wrap; gap: 0.25rem }

/* The overview */
.steps { counter-reset: step }
.steps li { margin: 0 }
.steps li::before { counter-increment: step; content: counter(step); font: 700 2.5rem var(--font-heading); color: var(--primary-text) }
.headline { font-size: min(2.8rem, 10cqi); font-weight: 700; line-height: 1; letter-spacing: -0.02em }
.my-balance { border-color: transparent; background: var(--banknote); color: white }
.my-balance :is(h2, dt, dd) { color: inherit }
.my-balance dl, .holdings { display: grid; grid-template-columns: minmax(0, 1fr); gap: 0.25rem; padding-top: 0.4rem }

.flow > section.waiting { margin-bottom: 1rem }
.waiting .list > li > div { flex-basis: 14rem }
.waiting li p { margin: 0 }

/* The notes lie end to end. One may be too small for its name and rate, so those follow in the same order. */
.queue { display: flex; flex-wrap: wrap; padding: 0; list-style: none }
.queue li { display: contents }
.queue::before { content: ""; flex-basis: 100% }
.queue .dot { max-width: 100%; padding: 0.35rem 1.25rem 0 0; font-size: 0.8rem }
.queue small { display: block; font-size: inherit; color: var(--muted-foreground) }
.note { order: -1; display: flex; height: 2.75rem; overflow: hidden; border-radius: 0.35rem; background: var(--person); clip-path: inset(0 min(3px, 20%) 0 0 round 0.35rem) }
.note > span {
  --faded: color-mix(in srgb, var(--person) 18%, var(--card));
  --stripe: color-mix(in srgb, var(--person) 40%, var(--card));
  background: repeating-linear-gradient(135deg, var(--faded) 0 6px, var(--stripe) 6px 8px);
}

.sum { display: grid; grid-template-columns: repeat(3, minmax(0, 1fr)); gap: 1rem; padding-top: 0.9rem; border-top: 1px dashed var(--input); text-align: center }
.sum > div { position: relative }
.sum .figure { font-size: clamp(0.9rem, 3cqi, 1.4rem) }
.sum > div + div::before { content: "+"; position: absolute; top: 1.2rem; left: -1rem; width: 1rem; font-size: 1.3rem; color: var(--muted-foreground) }
.sum > div:nth-child(2)::before { content: "=" }

/* A narrow card has no room for these side by side, so each exchange and each total gets its own row. */
@container (width < 34rem) {
  .queue { flex-flow: column; gap: 0.5rem }
  .queue li { display: block; margin: 0 }
  .queue::before, .queue .dot::before { content: none }
  .note { min-width: 3px; height: 1rem; margin-bottom: 0.15rem; clip-path: none }
  .sum { grid-template-columns: 1fr; gap: 0.5rem; text-align: end }
  .sum > div { display: grid; grid-template-columns: 1fr auto; column-gap: 0.75rem; padding-inline-start: 1.3rem }
  .sum dt { grid-row: span 2; text-align: start }
  .sum > div + div::before { top: 0; left: 0; font-size: 1rem }
}

.chart { display: grid; grid-template-columns: fit-content(14rem) minmax(2rem, 1fr) auto; align-items: center; gap: 0.6rem 0.8rem; padding: 0 }
.chart .titled { min-width: 0 }
.chart li { display: contents }
.chart .number { font-weight: 550; text-align: end }
.chart .bar { height: 0.6rem }
.seesaw { position: relative; height: 1.4rem; background: linear-gradient(var(--input) 0 0) center / 1px 100% no-repeat }
.seesaw > span { position: absolute; inset: 0.4rem auto 0.4rem 50%; border-radius: 0 0.3rem 0.3rem 0; background: var(--primary-text) }
.seesaw > .owes { inset-inline: auto 50%; border-radius: 0.3rem 0 0 0.3rem; background: #c9892b }

/* In a narrow card, each bar goes under its name and its amount. */
@container (width < 26rem) {
  .chart { grid-template-columns: minmax(0, 1fr) }
  .chart li { display: flex; flex-wrap: wrap; align-items: center; gap: 0.2rem 0.8rem; margin: 0 }
  .chart .titled { flex: 1 1 0; min-width: auto }
  .chart .number { margin-inline-start: auto }
  .chart :is(.bar, .seesaw) { order: 1; flex-basis: 100% }
}

/* Settling up, and the history */
.closing-figures > :first-child { padding-bottom: 0.4rem; border-bottom: 1px dashed var(--input) }
.closing-figures p { max-width: none }
.history .closing-figures { max-width: 32rem; margin-top: 0.3rem; font-size: 0.85rem }
.transfers .number, .repayments .number { min-width: 4rem; text-align: end }
.history time { font-size: 0.85rem }

/* Tables. Each column is as wide as it needs to be, and if that's too wide, the rows become cards (fitted.stet). */
.fitted table { table-layout: auto; min-width: 0 }
.fitted td { min-width: auto; max-width: 100%; overflow: visible; overflow-wrap: break-word }
.fitted td.numeric:not(.rate) { white-space: nowrap }
.fitted .row { display: inline-flex; flex-wrap: nowrap; gap: 0 }

/* Signing in */
.welcome { display: grid; grid-template-columns: repeat(auto-fit, minmax(min(26rem, 100%), 1fr)); min-height: 100dvh }
.welcome > * { display: flex; flex-direction: column; justify-content: center; padding: 2rem clamp(1.25rem, 6vw, 6rem) }
.pitch { gap: 1.1rem; background: var(--banknote); color: white }
.pitch > * { max-width: 28rem; margin: 0 }
.pitch h1 { font-size: clamp(2rem, 4vw, 3rem); line-height: 1.05 }
.pitch > p { font-size: 1.1rem }
.pitch .wordmark { font: 700 1.5rem var(--font-heading); color: #f0cd87 }
.pitch .card { margin-top: 1rem; color: var(--foreground); rotate: -1.5deg }
@media (width < 52rem) { .pitch .card { display: none } }
.sign-in { width: 100%; max-width: 24rem; margin-inline: auto }
.sign-in button { width: 100% }
.signed-out { visibility: hidden }
.sign-in-again { width: 26rem; border: 0; background: none; box-shadow: none }
.sign-in-again[open] { display: grid; gap: 1rem }
.sign-in-again > .row { order: -1 }
.sign-in-again::backdrop { background: var(--background) }
fieldset[name=code] { display: contents }
