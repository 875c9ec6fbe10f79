@import "stet/look";

@palette { color: #2f4a8a; gray: warm }

:root {
  --good: light-dark(#1c6b3f, #7fd6a2);
  --bad: light-dark(#ab2a20, #ff9d92);
  --caution: light-dark(#865500, #f0c268);
  --radius: 6px;
  --font-heading: "Iowan Old Style", Charter, "Palatino Linotype", Georgia, serif;
}

.brand { font-family: var(--font-heading); font-size: 1.2rem }
.short-form { max-width: 28rem }
.form-dialog { width: 36rem }
.chooser { width: 52rem }
.fields { display: grid; grid-template-columns: repeat(auto-fit, minmax(9rem, 1fr)); gap: 1rem; align-items: start }
.two-lines { display: grid; overflow-wrap: anywhere; min-width: 0; line-height: 1.35 }
.two-lines small { color: var(--muted-foreground); font-weight: 400 }
.me { flex-wrap: nowrap }
.me a { color: inherit; text-decoration: none; flex: 1; flex-wrap: nowrap; min-width: 0 }

/* Signing in */
.welcome { display: grid; place-items: center; min-height: 100dvh; padding: 1rem; background: var(--muted) }
.sign-in hgroup svg { width: 2.25rem; height: 2.25rem; margin-bottom: .5rem; color: var(--primary-text) }
.sign-in { width: 100%; max-width: 24rem; margin-inline: auto }
.signed-out { visibility: hidden }
.sign-in-again { width: 26rem; border: 0; background: none; box-shadow: none }
.sign-in-again[open] { display: grid; gap: 1rem }
.sign-in-again > .row { order: -1 }
.sign-in-again::backdrop { background: var(--background) }
fieldset[name=code] { display: contents }

/* A record's screen has its main column, and then its particulars. */
.with-aside { display: grid; grid-template-columns: minmax(0, 1fr) 18rem; gap: 2.5rem; align-items: start }
@media (max-width: 68rem) { .with-aside { grid-template-columns: minmax(0, 1fr) } }
.facts { display: grid; gap: .9rem; margin: 0 }
.facts dt { color: var(--muted-foreground); font-size: .85em }
.facts dd { margin: 0; overflow-wrap: anywhere }
.facts.across { grid-template-columns: repeat(auto-fit, minmax(11rem, 1fr)); column-gap: 1.5rem }
.heading { display: flex; flex-wrap: wrap; align-items: center; justify-content: space-between; gap: .5rem 1rem }
.heading > *, article > header { margin: 0 }
.tools { --gap: .125rem; flex: none; flex-wrap: nowrap }
.labeled { display: grid; gap: .375rem }
.labeled input { width: 100% }

/* Pictures */
.thumbnail {
  display: grid; place-items: center; flex: none; overflow: hidden;
  width: 3rem; aspect-ratio: 4 / 3; border-radius: 4px;
  color: light-dark(oklch(.45 .08 var(--hue)), oklch(.82 .07 var(--hue)));
  background: light-dark(oklch(.93 .035 var(--hue)), oklch(.32 .04 var(--hue)));
}
.thumbnail img { width: 100%; aspect-ratio: inherit; object-fit: cover }
.kind-photograph { --hue: 245 }
.kind-illustration { --hue: 310 }
.kind-artwork { --hue: 45 }
.kind-map { --hue: 160 }
.kind-diagram { --hue: 95 }
.preview { max-width: 24rem }
.preview img { width: 100%; aspect-ratio: 4 / 3; object-fit: contain; background: var(--muted) }
.preview-editor { --gap: .6rem }
.preview .thumbnail { width: 100%; border-radius: var(--radius) }
.preview .thumbnail svg { width: 3rem; height: 3rem; stroke-width: 1.2 }
.picture-grid { display: grid; grid-template-columns: repeat(auto-fill, minmax(16rem, 1fr)); gap: 1rem }
.chosen { display: inline-grid; place-items: center; width: 2rem; color: var(--good) }
.picture-link { display: flex; align-items: center; gap: .75rem; min-width: 0 }
.two-lines > a { color: var(--foreground); font-weight: 550; text-decoration: none }
.two-lines > a:hover { text-decoration: underline }

/* Licenses */
.license h3 { flex: none; margin: 0; font-size: 1.05rem }
.badges { --gap: .25rem }
.uses { border-top: 1px solid var(--border) }
.deal { display: flex; align-items: center; gap: .6rem; padding: .2rem .25rem .2rem .75rem; border-radius: var(--radius); background: var(--muted) }
.deal > p { flex: 1; max-width: none; margin: 0; white-space: pre-line; overflow-wrap: anywhere }
.copies { display: grid; gap: .3rem; min-width: 10rem; font-variant-numeric: tabular-nums }
.meter { height: 5px; border-radius: 3px; overflow: hidden; background: var(--border) }
.meter > div { height: 100%; background: var(--primary-text) }

/* Agreements */
.agreement-dialog { width: 66rem; max-width: calc(100vw - 2rem) }
.side-by-side { display: grid; grid-template-columns: repeat(auto-fit, minmax(min(100%, 24rem), 1fr)); gap: 1.5rem 2rem; align-items: start }
.ticks { --gap: .6rem }
.ticks label { width: 100%; font-weight: 400 }
.ticks .badge { flex: none; margin-inline-start: auto }
.ticks thead { display: none }
.ticks div:has(> table) { max-height: 48vh }
.forecast { display: grid; gap: .35rem; max-height: 12rem; overflow: auto; padding: .7rem .9rem; border-radius: var(--radius); background: var(--muted) }
.forecast > * { margin: 0 }
.forecast details, .forecast summary { padding-block: 0; border: 0 }
.forecast .faults { white-space: pre-line }
form[aria-busy] .forecast > * { visibility: hidden }
.form-error { max-height: 14rem; overflow: auto; white-space: pre-line }
.agreement-link { position: relative; z-index: 1; white-space: nowrap } /* above a link that fills its row */

/* Verdicts */
.report { --gap: 1.25rem }
.report > .stack { --gap: .75rem }
.check-form { display: grid; grid-template-columns: 1.4fr 1fr 1fr auto; gap: 1rem; align-items: start; max-width: none }
.check-form > button { margin-top: calc(1lh + .375rem) }
.verdict {
  --ink: var(--caution);
  display: flex; flex-wrap: wrap; align-items: center; gap: .75rem 1rem; padding: 1.1rem 1.25rem;
  border: 1px solid color-mix(in srgb, var(--ink) 30%, transparent); border-radius: var(--radius);
  background: color-mix(in srgb, var(--ink) 7%, var(--background));
}
.verdict-cleared { --ink: var(--good) }
.verdict-recorded { --ink: var(--primary-text) }
.settled { --ink: var(--muted-foreground) }
.verdict-blocked { --ink: var(--bad) }
.verdict > svg { width: 2.25rem; height: 2.25rem; stroke-width: 1.5; color: var(--ink) }
.verdict > [role=status] { flex: 1 1 14rem }
.verdict button:not(.primary, .danger) { background: var(--card); box-shadow: 0 0 0 1px var(--border) }
.verdict [role=status] h2 { color: var(--ink); font-size: 1.3rem; margin-bottom: .15rem }
.panel { border: 1px solid var(--border); border-radius: var(--radius); overflow: hidden }
.panel > header { padding: .65rem 1rem; background: var(--muted) }
.panel > .pager { padding: .5rem 1rem; border-top: 1px solid var(--border) }
.blockers { list-style: none; margin: 0; padding: 0; container-type: inline-size }
.blockers > li { display: flex; flex-wrap: wrap; align-items: center; gap: .6rem 1rem; margin: 0; padding: .75rem 1rem; border-top: 1px solid var(--border) }
.blockers .picture-link { flex: 1 1 15rem }
.shortfalls { flex: 2 1 32rem; display: grid; gap: .3rem; font-size: .93em }
.shortfall { display: grid; grid-template-columns: 1fr 1.4fr 1.4fr 1fr; gap: .25rem .5rem; align-items: center; overflow-wrap: anywhere }
.term { display: inline-flex; align-items: center; gap: .3rem; justify-self: start; padding: .1rem .45rem; border-radius: 4px }
.term svg { display: block; color: var(--good) }
.unmet { color: var(--bad); font-weight: 600; background: color-mix(in srgb, var(--bad) 10%, transparent) }
.unmet svg { color: inherit }
@container (max-width: 32rem) {
  .shortfall { display: flex; flex-wrap: wrap }
  .shortfall > :first-child { width: 100% }
}
@media (max-width: 44rem) {
  .check-form { grid-template-columns: 1fr }
  .check-form > button { margin-top: 0 }
}

/* Runs */
.first-steps { display: grid; grid-template-columns: repeat(auto-fit, minmax(14rem, 1fr)); gap: 1rem; margin: 0; padding: 0; counter-reset: step }
.first-steps > li { display: grid; align-content: start; gap: .4rem; margin: 0; counter-increment: step }
.first-steps > li::before { content: counter(step); font: 700 2rem var(--font-heading); color: var(--primary-text) }
.history { list-style: none; margin: 0; padding: 0; color: var(--muted-foreground); font-size: .9em }
/* A word that's too long for its line is broken, since paper can't be scrolled. */
hgroup, .verdict > [role=status], .permissions td, .history { overflow-wrap: anywhere }
@media print {
  .screen-only { display: none }
  .shell > header { height: auto; min-height: 3.25rem }
  .me { white-space: normal }
}

/* Owners */
.letter { max-height: 55vh; margin-bottom: 1rem; padding: 1.25rem; overflow: auto; white-space: pre-wrap; font: 1.05rem/1.45 var(--font-heading) }
