@import "stet/look";

/* Ink blue on warm paper. Green, amber and red are kept for whether a note is safe. */
@palette { color: #2f3f8f; gray: warm }

:root { --font-heading: "Iowan Old Style", "Palatino Linotype", Charter, Georgia, serif }

.narrow-form { max-width: 32rem }

/* Signing in */
.welcome {
  display: grid;
  grid-template-columns: repeat(auto-fit, minmax(min(20rem, 100%), 1fr));
  place-content: center;
  align-items: center;
  gap: 3rem;
  max-width: 60rem;
  min-height: 100dvh;
  margin-inline: auto;
  padding: 2rem 1.25rem;
}
.welcome h1 { font-size: clamp(1.75rem, 4vw, 2.6rem); line-height: 1.15 }
.welcome h1 + p { font-size: 1.1rem; color: var(--muted-foreground) }
.welcome .brand { display: flex; align-items: center; gap: .5rem; font-weight: 600; color: var(--primary-text) }
.sign-in { width: 100%; max-width: 24rem; margin-inline: auto }
.signed-out { visibility: hidden }
.sign-in-again { width: 26rem; border: 0; background: none; box-shadow: none }
.sign-in-again[open] { display: grid; gap: 1rem }
.sign-in-again > .row { order: -1 }
.sign-in-again::backdrop { background: var(--background) }
fieldset[name=code] { display: contents }

/* The date that a screen answers for. It stands out when it isn't today. */
.as-on { display: flex; align-items: center; gap: .5rem; flex-wrap: wrap }
.as-on label { display: flex; align-items: center; gap: .6rem; white-space: nowrap }
.as-on label span { display: flex; align-items: center; gap: .35rem }
.as-on input { width: auto; font-weight: 600 }
.as-on.chosen input { border-color: var(--primary); background: color-mix(in srgb, var(--primary) 10%, var(--card)) }

/* Choosing rulings */
.picker { display: grid; gap: .375rem }
[role=option] small { display: block; color: var(--muted-foreground) }
