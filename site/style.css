@import "stet/look";

/* Ink blue on warm paper. Green, amber and red are kept for whether a note is safe. */
@palette { color: #2f3f8f; gray: warm }

:root {
  --font-size: 15px;
  --font-heading: "Iowan Old Style", "Palatino Linotype", Charter, Georgia, serif;
}

/* A tone is dark enough for text, and its tint is mixed into backgrounds. */
[data-tone=success] { --tone: light-dark(#1b7342, #5cc98a); --tint: #1fa85a }
[data-tone=warning] { --tone: light-dark(#8d5906, #eab54a); --tint: #f7ae0c }
[data-tone=danger] { --tone: light-dark(#b3302a, #f2837b); --tint: #e5483e }
[data-tone=muted] { --tone: var(--muted-foreground); --tint: #8d877d }

.shell nav .badge { background: var(--primary); color: var(--primary-foreground); font-weight: 600 }

/* The consultant has six links, which have to share a tablet's top bar with her name. */
.shell .brand { white-space: nowrap }
.my-name { max-width: 11rem; overflow: hidden; text-overflow: ellipsis }
@media (width < 76rem) { .my-name { display: none } }
@media (48rem <= width < 66rem) { .shell > header nav svg { display: none } }
@media (48rem <= width < 54rem) { .brand span { font-size: 0 } }

/* The look cuts these short, but here they carry dates and warnings. */
.list small { white-space: normal }
.list small[data-tone] { color: var(--tone) }

.problem { max-width: 36rem; margin: 4rem auto; padding-inline: 1rem; text-align: center }
.narrow-form { max-width: 32rem }
.long-form { max-width: 44rem }
textarea.tall { min-height: 11rem }

/* Signing in */
.welcome {
  display: grid;
  grid-template-columns: repeat(auto-fit, minmax(min(20rem, 100%), 1fr));
  place-content: center;
  align-items: center;
  gap: 3rem;
  max-width: 60rem;
  min-height: 100dvh;
  margin-inline: auto;
  padding: 2rem 1.25rem;
}
.welcome h1 { font-size: clamp(1.75rem, 4vw, 2.6rem); line-height: 1.15 }
.welcome h1 + p { font-size: 1.1rem; color: var(--muted-foreground) }
.welcome .brand { display: flex; align-items: center; gap: .5rem; font-weight: 600; color: var(--primary-text) }
.sign-in { width: 100%; max-width: 24rem; margin-inline: auto }
.signed-out { visibility: hidden }
.sign-in-again { width: 26rem; border: 0; background: none; box-shadow: none }
.sign-in-again[open] { display: grid; gap: 1rem }
.sign-in-again > .row { order: -1 }
.sign-in-again::backdrop { background: var(--background) }
fieldset[name=code] { display: contents }

/* The date that a screen answers for. It stands out when it isn't today. */
.as-on { display: flex; align-items: center; gap: .5rem; flex-wrap: wrap }
.as-on label { display: flex; align-items: center; gap: .6rem; white-space: nowrap }
.as-on label span { display: flex; align-items: center; gap: .35rem }
.as-on input { width: auto; font-weight: 600 }
.as-on.chosen input { border-color: var(--primary); background: color-mix(in srgb, var(--primary) 10%, var(--card)) }

/* Choosing rulings */
.picker { display: grid; gap: .375rem }
.picker + .field-error { margin-top: -.75rem } /* so that it isn't taken for the next list's */
[role=option] small { display: block; color: var(--muted-foreground) }

/* This shows while the list is open, on the side of the field that the list doesn't cover. */
.picker > label, .picker > .more { grid-area: 1 / 1 }
.picker > .more { justify-self: end; font-weight: 600; line-height: 1; align-self: center }
.picker:has([data-side=top]) > .more { grid-row: 3; justify-self: start }
.picker:has([data-side=top]) > .more + small { grid-area: 3 / 1; visibility: hidden }
.picker:not(:has([aria-expanded=true])) > .more { display: none }

/* A ruling or a note */
.ruling-cell { min-width: 14rem; padding-block: .25rem }
.ruling-cell a { font-weight: 600 }
.ruling-cell small { display: -webkit-box; -webkit-box-orient: vertical; -webkit-line-clamp: 2; overflow: hidden; color: var(--muted-foreground); max-width: 44rem }
.prose { margin-block: 1.5rem; max-width: 44rem; white-space: pre-wrap; overflow-wrap: anywhere; font-size: 1.15rem; line-height: 1.65 }
main h1, main h2, main h3, .list a { overflow-wrap: anywhere }

.verdict {
  display: flex;
  flex-wrap: wrap;
  align-items: center;
  gap: .75rem 2rem;
  padding: 1rem 1.25rem;
  border-inline-start: 4px solid var(--tone);
  border-radius: var(--radius);
  background: color-mix(in srgb, var(--tint) 12%, var(--card));
}
.verdict > div:first-child { flex: 1 1 20rem }
.verdict strong { font-family: var(--font-heading); font-size: 1.3rem; color: var(--tone) }

.link-kind { font-size: .85rem; color: var(--muted-foreground) }
.link-kind + .list { margin-top: 0 }

.basis > li { align-items: start }
.basis p { max-width: 44rem; margin-top: .35rem; overflow-wrap: anywhere }
.basis .reason { font-weight: 500 }

/* The history */
.history > li { align-items: start; gap: .75rem; overflow-wrap: anywhere }
.history .detail { max-width: 44rem; white-space: pre-wrap; overflow-wrap: anywhere; color: var(--foreground) }
.put-back p { white-space: pre-wrap; overflow-wrap: anywhere }

/* A ruling's form, beside what it will change */
.with-preview { display: grid; grid-template-columns: minmax(0, 3fr) minmax(0, 2fr); align-items: start; gap: 2.5rem }
@media (width < 56rem) { .with-preview { grid-template-columns: minmax(0, 1fr); gap: 1.5rem } }
.impact h3, .put-back h3 { font-size: .85rem; color: var(--muted-foreground) }
.impact li { overflow-wrap: anywhere }

.star[aria-pressed=true] svg { fill: #f2b21b; color: #b57d00 }
.note-card .star { position: relative; z-index: 1; margin-inline-start: auto }
