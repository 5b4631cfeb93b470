@import "stet/look";

@palette { color: #0b6bb5; gray: cool }

:root { --recovered: light-dark(#1a86c9, #4db1ee); --lost: light-dark(#f2b179, #b8712f) }

/* The frame */
.logo {
  display: inline-grid; place-items: center; position: relative; flex: none;
  width: 2.2em; height: 2.2em; border-radius: 0.35em;
  background: linear-gradient(150deg, #1a8fd1, #0a4f94); color: white;
  font-size: 0.875rem; font-weight: 650; line-height: 1;
}
.logo::before { content: "2"; position: absolute; inset: 0.4em auto auto 0.5em; font-size: 0.45em }
.logo::after { content: "He"; margin-top: 0.2em }
.whoami { flex-wrap: nowrap; justify-content: space-between }
.whoami a { display: flex; align-items: center; gap: 0.5rem; min-width: 0; color: inherit; text-decoration: none }

/* Screens */
main.flow { display: grid; grid-template-columns: minmax(0, 1fr); gap: 1.25rem; align-content: start }
:is(main.flow, .card.stack) > :not(dialog) { margin-block: 0 }
.alert { max-width: none }
/* A toast can hold a long list of addresses. */
[data-kind] { max-height: 50dvh; overflow-y: auto; align-items: safe center }
.reminder { justify-content: space-between; flex-wrap: wrap }
.stats { gap: 1.25rem }
.stats > div { padding: 1rem 1.25rem; border: 1px solid var(--border); border-radius: 0.625rem; background: var(--card) }
/* A long figure shrinks to fit its card. */
.stats > div { container-type: inline-size }
.stats dt + dd { font-size: min(1.875rem, 16cqi) }
.main-and-aside { display: grid; grid-template-columns: minmax(0, 1fr); gap: 1.25rem; align-items: start }
.main-and-aside > .stack { --gap: 1.25rem }
@media (min-width: 72rem) { .main-and-aside { grid-template-columns: minmax(0, 1fr) 21rem } }
.month-switcher { display: flex; gap: 0.375rem; margin-inline-start: auto }
.month-switcher select { width: 11rem; font-weight: 550 }

/* Signing in */
.doorway {
  display: grid; place-items: center; min-height: 100dvh; padding: 1rem;
  background: radial-gradient(70rem 35rem at 50% 115%, color-mix(in srgb, var(--primary) 30%, transparent), transparent);
}
.doorway > main { width: min(100%, 25rem) }
.sign-in { padding: 2rem }
.sign-in form > button { width: 100% }
.sign-in .logo { font-size: 1.5rem }
.signed-out { visibility: hidden }
.sign-in-again { width: 28rem; border: 0; background: none; box-shadow: none }
.sign-in-again[open] { display: grid; gap: 1rem }
.sign-in-again > .row { order: -1 }
.sign-in-again::backdrop { background: var(--background) }

/* Forms */
.field { display: grid; gap: 0.25rem; align-content: start }
.pair { display: grid; grid-template-columns: 1fr 1fr; gap: 1rem }
.entry-form { display: flex; flex-flow: row wrap; gap: 0.5rem; align-items: start; max-width: none }
.entry-form > .field { flex: 3 1 9rem }
.entry-form > .field:has([inputmode]) { flex: 1 1 6rem }
.entry-form > .field:has([name=months]) { flex-basis: 6.5rem }
.entry-form > .field:has([name=note]) { flex-basis: 7.5rem }
.entry-form > button { margin-top: 1.6rem }
.entry-form > :not(.field, button) { flex-basis: 100% }
.short-form { max-width: 30rem }

/* Tables */
@media (40rem < width < 72rem) { .bill .rate-bar { display: none } }
.sum { font-size: 1.25rem; font-variant-numeric: tabular-nums }
.fine-print { display: block; min-width: 5.5rem; white-space: normal; overflow-wrap: anywhere }
.totals { font-weight: 650; --row-background: var(--muted) }
.rate { display: inline-flex; align-items: center; gap: 0.375rem }
.rate-figure { min-width: 3.4em; text-align: end }
.rate-bar { display: flex; width: 3.5rem; height: 0.5rem; border-radius: 1rem; overflow: hidden; background: var(--lost) }
.rate-bar > span { background: var(--recovered) }
.row-buttons { display: inline-flex; gap: 0.25rem; vertical-align: middle }
.row-buttons button { margin: 0 }
.named { display: inline-flex; align-items: center; gap: 0.5rem }

/* Figures, each with its name on the left */
.ledger { display: grid; gap: 0.625rem; margin: 0 }
.ledger > div { display: grid; grid-template-columns: 1fr auto; gap: 0 1rem }
.ledger dt { color: inherit; font: inherit }
.ledger dd { margin: 0; font-variant-numeric: tabular-nums }
.ledger .working { grid-column: 1 / -1; color: var(--muted-foreground); font-size: 0.8125rem }
.ledger .total { padding-block: 0.5rem; border-top: 1px solid var(--border); font-weight: 650; font-size: 1rem }

/* Meter readings */
.meter { display: grid; gap: 0.75rem; padding-top: 1rem; border-top: 1px solid var(--border) }
.meter-figures { display: flex; flex-wrap: wrap; gap: 0.75rem 1.5rem; justify-content: space-between }
.meter-figures dl { display: grid; gap: 0.75rem; align-content: start; margin: 0 }
.meter > header { margin: 0 }
.meter-figures dt { color: inherit; font: inherit }
.meter-figures dd { margin: 0; font-size: 1.0625rem; font-variant-numeric: tabular-nums }
.meter-figures .returned dd { font-weight: 650; color: var(--primary-text) }
.reading-form { display: grid; grid-template-columns: 11rem auto; gap: 0.5rem; align-items: start }
.reading-form > button { margin-top: 1.6rem }
.reading-form > :nth-child(n + 3) { grid-column: 1 / -1; contain: inline-size }
.dial { font-family: ui-monospace, monospace; letter-spacing: 0.06em }

/* The steps to closing a month */
.steps { flex: 1 1 30rem; display: flex; flex-wrap: wrap; gap: 1rem 1.5rem; margin: 0; padding: 0; list-style: none }
.steps li { flex: 1 1 12rem; display: flex; gap: 0.625rem; margin: 0 }
.steps svg { flex: none; width: 1.375rem; height: 1.375rem; color: var(--warning) }
.steps .done svg { color: var(--success) }
.steps small { display: block }

/* Reopenings */
.reopening { display: grid; grid-template-columns: minmax(0, 1fr); gap: 0.5rem }
.reopening + .reopening { padding-top: 1rem }
.reopening > p { max-width: none; margin: 0; overflow-wrap: anywhere }

@media print {
  .screen-only, .whoami, .entry-form, .month-switcher, .rate-bar, [role=tablist] { display: none }
  .card { padding-inline: 0; border: 0 }
}
