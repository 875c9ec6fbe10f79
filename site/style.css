@import "stet/look";

@palette { color: #2f4a8a; gray: warm }

:root {
  --radius: 6px;
  --font-heading: "Iowan Old Style", Charter, "Palatino Linotype", Georgia, serif;
}

.brand { font-family: var(--font-heading); font-size: 1.2rem }
.short-form { max-width: 28rem }
.form-dialog { width: 36rem }
.fields { display: grid; grid-template-columns: repeat(auto-fit, minmax(9rem, 1fr)); gap: 1rem; align-items: start }
.two-lines { display: grid; min-width: 0; line-height: 1.35 }
.two-lines small { color: var(--muted-foreground); font-weight: 400 }
.me { flex-wrap: nowrap }
.me a { color: inherit; text-decoration: none; flex: 1; flex-wrap: nowrap; min-width: 0 }

/* Signing in */
.welcome { display: grid; place-items: center; min-height: 100dvh; padding: 1rem; background: var(--muted) }
.sign-in hgroup svg { width: 2.25rem; height: 2.25rem; color: var(--primary-text) }
.sign-in { width: 100%; max-width: 24rem; margin-inline: auto }
.signed-out { visibility: hidden }
.sign-in-again { width: 26rem; border: 0; background: none; box-shadow: none }
.sign-in-again[open] { display: grid; gap: 1rem }
.sign-in-again > .row { order: -1 }
.sign-in-again::backdrop { background: var(--background) }
fieldset[name=code] { display: contents }
