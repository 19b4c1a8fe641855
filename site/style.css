@import "stet/look";
@import "./drawing.css";

/* The build works out the page's colors from this blue. */
@palette { color: #1f4e8c; gray: warm }

:root {
  --font-heading: "Iowan Old Style", Charter, Georgia, serif;
  --radius: 10px;
  --woven-band: linear-gradient(#c8362e 0 34%, #f0c23c 0 67%, #1f7a4d 0);
}

/* The frame, with a band in the colors of the Sami flag. */
.shell > header { border-bottom: 6px solid; border-image: var(--woven-band) 0 0 100% }
.brand { font-family: var(--font-heading) }
.account-link { color: inherit; text-decoration: none; flex-wrap: nowrap }
body { overflow-wrap: anywhere }

/* What's unsent stays in sight, wherever a reload leaves the page scrolled to. */
.unsent { border: 2px solid var(--warning) }
.shell .unsent { position: sticky; top: 4rem; z-index: 2; max-height: 30dvh; overflow-y: auto; padding-block: 0.25rem }

/* Fences */
.fence-card { display: grid; gap: 0.75rem; grid-template-columns: minmax(0, 1fr) }
.fence-card > header { display: flex; flex-wrap: wrap; gap: 0.25rem 1rem; justify-content: space-between; align-items: baseline }
.fence-card.large > header > hgroup { margin-inline-end: auto }
.fence-card h2 a { display: inline-flex; align-items: center; gap: 0.25rem; color: inherit; text-decoration: none }
.fence-card h2 a:hover { text-decoration: underline }
.progress { color: var(--muted-foreground) }
.progress strong { color: var(--foreground) }
.stats { padding-bottom: 0.75rem }
.trips li { display: grid; gap: 0; margin: 0 }
.trips p, .trips .lane { margin-block: 0 0.15rem }
.trips { display: grid; gap: 0.75rem; margin: 0; padding: 0; list-style: none; font-size: 0.875rem }

.alarming { color: light-dark(#c01824, #ff8a8a) }

/* Lists */
@media (width >= 52rem) {
  .work { display: grid; grid-template: auto 1fr / 1fr 1fr; align-items: start }
  .to-claim { grid-row: span 2 }
}
:is(.work, .fence-card) .empty { padding-block: 1.25rem }
.list > li { column-gap: 0.75rem }
.list strong { margin-inline-end: 0.5rem; font-weight: 600 }
.list small { white-space: normal }
.list .badge:has(+ .badge) { margin-inline-end: 0.35rem }
:is(.open-breaks, .claims, .ran-out) li > div { flex: 1 1 14rem }
:is(.open-breaks, .claims, .ran-out) li > .row { flex: 0 1 auto; justify-content: end }
.list li > .row:empty { display: none }
:is(.open-breaks, .claims, .ran-out) li { flex-wrap: wrap; justify-content: end }
.age { flex: none; width: 3.25rem; padding-block: 0.3rem; border-radius: 6px; background: var(--fill); color: var(--ink); font-size: 0.75rem; font-weight: 600; text-align: center }

.family .bar { min-width: 0 }
.families { --lane-color: var(--primary); display: grid; grid-template-columns: repeat(auto-fill, minmax(min(19rem, 100%), 1fr)); gap: 1rem; align-items: start }

/* Forms */
.pair { display: grid; grid-template-columns: 1fr 1fr; gap: 0.75rem }
.landmark-fields { display: grid; grid-template-columns: 1fr 6rem auto; gap: 0.5rem; align-items: start }
.pair input, .landmark-fields input { width: 100%; min-width: 0 }

.preview { --lane-color: var(--primary); display: grid; gap: 0.15rem; padding-inline: 0.5rem }
.preview output { color: var(--muted-foreground); font-size: 0.8125rem }

/* Messages keep clear of the bar of links, which is at the bottom on a phone. In a browser that has
   no anchors, Stet's notices and the toasts each get an edge of their own. */
:root { --messages-top: 4rem; --messages-bottom: 1rem }
@media (width <= 48rem) {
  :root { --messages-top: 0.5rem; --messages-bottom: calc(4rem + env(safe-area-inset-bottom)) }
}
#notices { inset-block: var(--from-top) var(--from-bottom); --from-top: auto; --from-bottom: var(--messages-bottom) }
.toasts { --toasts-inset: var(--from-top) 1rem var(--from-bottom) auto; --from-top: var(--messages-top); --from-bottom: auto }

/* They're two popovers, so just the one that opened later finds its anchor, and stacks on the other. */
@supports (anchor-name: --notices) {
  #notices { anchor-name: --notices; --other: --toasts }
  .toasts:has(.toast) { anchor-name: --toasts; --other: --notices }
  #notices, .toasts:has(.toast) {
    --from-top: auto;
    --from-bottom: calc(anchor(var(--other) top, calc(var(--messages-bottom) - 0.5rem)) + 0.5rem);
  }

  /* Stet moves them into an open dialog. Its own message is at its foot, so they go to the top. */
  :modal :is(#notices, .toasts:has(.toast)) {
    --from-top: calc(anchor(var(--other) bottom, calc(var(--messages-top) - 0.5rem)) + 0.5rem);
    --from-bottom: auto;
  }
}

/* On a screen, a form's own message is scrolled clear of them, with room below it to allow that. */
main .card :is(.form-error, .field-error) { scroll-margin-bottom: 14rem }
main:has(.card :is(.form-error, .field-error)) { padding-bottom: 14rem }

/* Signing in */
.sign-in { width: 100%; max-width: 25rem; margin: 8vh auto 0; border-top: 0; padding-top: 2rem; background: var(--woven-band) top / 100% 9px no-repeat, var(--card) }
.signed-out { visibility: hidden }
.sign-in-again { width: 26rem; border: 0; background: none; box-shadow: none }
.sign-in-again[open] { display: grid; gap: 1rem }
.sign-in-again > .row { order: -1 }
.sign-in-again::backdrop { background: var(--background) }
