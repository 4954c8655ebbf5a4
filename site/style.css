@import "stet/look";

/* The colors are a night sky's, with the brass of a desk bell for what needs attention. */
@palette { color: #3b4ba0 }

:root {
  --font-heading: "Iowan Old Style", "Palatino Linotype", Palatino, Georgia, serif;
  --night: #161c3d;
  --brass: #e9bc62;
}

/* The frame */
.shell > header, .shell > header nav { background: var(--night); color: var(--foreground) }
.shell > header nav a:is([aria-current], :hover) { background: #ffffff1f }
.shell > header nav a[aria-current] svg { color: var(--brass) }
.shell > header nav a { position: relative }
.count { position: absolute; top: .35rem; inset-inline-end: .4rem; min-width: 1.3rem; padding-inline: .35rem; border-radius: 1rem; background: var(--brass); color: var(--night); font-size: .75rem; font-weight: 700; line-height: 1.3rem; text-align: center }
.brand { font-family: var(--font-heading) }
.brand svg { color: var(--brass) }
.whoami { flex-wrap: nowrap; justify-content: space-between }
.whoami a { display: flex; align-items: center; gap: .6rem; min-width: 0; color: inherit; text-decoration: none }
.whoami .wide-only { overflow-wrap: anywhere; white-space: normal }
.whoami small { display: block; color: var(--brass) }

/* What several screens use */
.amount { white-space: nowrap }
.phone { display: inline-block; overflow-wrap: anywhere }
dialog { overflow-wrap: anywhere }
.list small { white-space: normal }
form.card > p { margin: 0 }
.list > li { flex-wrap: wrap; justify-content: end; column-gap: .9rem }
.list > li > div:first-of-type { flex: 1 1 12rem }
.short-form { max-width: 28rem }
.pair { display: grid; grid-template-columns: 5fr 6fr; gap: .75rem }
.pair input { min-width: 0; width: 100% }
.desk-picker { width: 12rem; height: auto; padding-block: .3rem; justify-content: space-between; text-align: start; white-space: normal }
.desk-options [role=option] { height: auto; overflow-wrap: anywhere; white-space: normal }

/* A long figure takes more of its row, and only gets smaller if it wouldn't fit across a phone. */
.stats { display: flex; flex-wrap: wrap; padding-block-end: 1.25rem }
.stats > div { flex: 1 1 40% }
@media (min-width: 60rem) {
  .stats > div { flex-basis: 20% }
}
.stats dd { font-size: min(1.875rem, 140vw / var(--letters)); white-space: nowrap }

/* A column is as wide as its cells need. Names wrap, and after that the table scrolls sideways. */
.data-table table { table-layout: auto; min-width: 0 }
.data-table td { max-width: none; overflow: visible }
.data-table td.wrap { min-width: 10rem; overflow-wrap: anywhere }
@media print {
  .data-table td.wrap { min-width: 4rem }
}

/* A screen's lists, with a form beside them if there's room */
.with-aside { display: grid; grid-template-columns: minmax(0, 1fr); gap: 2rem; align-items: start }
@media (min-width: 70rem) {
  .with-aside { grid-template-columns: minmax(0, 1fr) 18rem }
  .to-aside { display: none }
}

/* The board */
.hotel-cell { display: grid; gap: .1rem; padding-block: .35rem }
.hotel-cell strong { margin-inline-end: .5rem; font: 600 1.15rem var(--font-heading) }
.rooms-left { display: inline-flex; align-items: center; gap: .5rem }
.rooms-left > :last-child { min-width: 3.5rem }
.posted-at { display: block }
.keys { display: flex; flex-wrap: wrap; justify-content: end; gap: 2px; width: max-content; max-width: 7.5rem }
.keys i { width: 6px; height: 16px; border-radius: 2px; background: var(--border) }
.keys .free { background: var(--primary-text) }
.not-posted, .entries, .cancellations { margin-block-start: 2.5rem }
.not-posted .card { display: flex; flex-wrap: wrap; gap: 0 .75rem; padding: .5rem .9rem; overflow-wrap: anywhere }

/* Each party has a card, with who they are on top and where they're going below. */
.lists { gap: 2rem }
.cards:empty { display: none }
.cards { display: grid; grid-template-columns: minmax(0, 1fr); gap: .75rem; margin: 0; padding: 0; list-style: none }
.party { margin: 0; padding: 0; overflow: hidden; overflow-wrap: anywhere }
.party > header { display: flex; align-items: center; gap: .25rem; margin: 0; padding: .7rem 1rem }
.party-summary { display: flex; flex: 1; flex-wrap: wrap; align-items: center; gap: .25rem .5rem }
.party-summary h3 { margin: 0 .25rem 0 0; font-size: 1.05rem }
.party-summary p { flex-basis: 100%; margin: 0 }
.remark { margin: 0; padding: 0 1rem .7rem }
.destination { display: flex; flex-wrap: wrap; align-items: center; gap: .6rem 1.25rem; padding: .75rem 1rem; background: color-mix(in srgb, var(--tone, var(--primary)) 9%, var(--card)) }
.destination > :first-child { flex: 1 1 9rem; margin: 0 }
.destination > .row { --gap: .4rem; margin-inline-start: auto }
.destination > .row > :not(.primary, .ghost) { background: var(--card); box-shadow: inset 0 0 0 1px var(--border) }
.requested { --tone: #e0a020 }
.confirmed, .arrived { --tone: #1f9d55 }
.ended { --tone: gray }
.stuck { --tone: var(--destructive) }
.hotel small, .cost small { display: block; color: var(--muted-foreground) }
.hotel .note { color: var(--foreground) }
.hotel-name { font: 600 1.15rem var(--font-heading) }
.cost { text-align: end; font-variant-numeric: tabular-nums }
.cost b { font-size: 1.05rem }
.history { display: flex; flex-wrap: wrap; gap: .1rem 1.25rem; margin: 0; padding: .45rem 1rem; list-style: none; font-size: .8rem; color: var(--muted-foreground) }
.history li { margin: 0 }
.history b { color: var(--foreground); font-weight: 500 }
.chooser { width: 42rem }

/* A plan has a line for each party that it places. */
.fuller { margin: 0; border-top: .25rem solid var(--brass); overflow-wrap: anywhere }
.fuller > :is(h2, p), .no-plan, .total { margin: 0 }
.plan .hotel { flex: 1 1 8rem }
.plan .mark { color: var(--primary-text); font-weight: 600 }
.total { flex: 1 1 auto }
.total b { font-size: 1.15rem }
.total small { display: block; color: var(--muted-foreground) }
:is(.to-place, .requests) > header, :is(.to-place, .requests) > header h2 { margin: 0 }
.no-plan { max-width: none }
.chosen-plan, .waiting-list { width: 42rem }
@media screen {
  .chosen-plan .plan { max-height: 50dvh; overflow-y: auto }
}

/* What "Confirm all" did has a line for each request that it didn't confirm. */
.toast { align-items: safe center; max-height: 50dvh; overflow-y: auto; overflow-wrap: anywhere; white-space: pre-line }
.toast > button { position: sticky; top: 0 }

/* The guests' slip */
.slip { max-width: 34rem; padding: 2rem; border-top: .5rem solid var(--brass); overflow-wrap: anywhere }
.slip > svg { width: 2rem; height: 2rem; color: var(--primary-text) }
.slip h2 { margin: 0; font: 600 2.4rem/1.1 var(--font-heading) }
.slip address { font-size: 1.25rem; font-style: normal }
.slip p { margin: 0 }
.slip dl { display: grid; grid-template-columns: 1fr 1fr; gap: 1rem; padding-block: 1.25rem; border-block: 1px dashed var(--input) }
.slip dl > div { display: block }
.slip dd { margin: 0; font-size: 1.1rem; font-weight: 600 }
@media print {
  .screen-only, .shell > header { display: none }
}

/* Signing in */
.welcome { display: grid; grid-template-columns: repeat(auto-fit, minmax(min(24rem, 100%), 1fr)); align-items: center; min-height: 100dvh; padding: 0 }
.welcome .sign-in { width: calc(100% - 2rem); margin-block: 2rem }
.pitch { display: grid; gap: 1.25rem; align-content: center; align-self: stretch; padding: clamp(1.5rem, 6vw, 5rem); background: linear-gradient(160deg, var(--night), #2c3778); color: var(--foreground) }
.pitch > svg { width: 3rem; height: 3rem; color: var(--brass) }
.pitch h1 { font-size: clamp(1.9rem, 4vw, 3rem); line-height: 1.1 }
.pitch p { font-size: 1.2rem }
.pitch ol { display: grid; gap: .5rem }
.pitch li::marker { color: var(--brass); font-weight: 600 }
.sign-in { width: 100%; max-width: 24rem; margin-inline: auto }
.signed-out { visibility: hidden }
.sign-in-again { width: 26rem; border: 0; background: none; box-shadow: none }
.sign-in-again[open] { display: grid; gap: 1rem }
.sign-in-again > .row { order: -1 }
.sign-in-again::backdrop { background: var(--background) }
fieldset[name=code] { display: contents }
