.tallies { display: grid; grid-template-columns: repeat(4, 1fr); gap: .75rem }
.tally {
  display: flex;
  align-items: baseline;
  justify-content: start;
  gap: .6rem;
  padding: .7rem 1rem;
  border: 1px solid transparent;
  border-radius: var(--radius);
  background: color-mix(in srgb, var(--tint) 12%, var(--card));
  text-align: start;
}
.tally strong { font-family: var(--font-heading); font-size: 1.7rem; line-height: 1.1; color: var(--tone) }
.tally:hover, .tally[aria-pressed=true] { border-color: var(--tone) }
.tally[aria-pressed=true] { box-shadow: 0 0 0 1px var(--tone) }

.finders input { flex: 1 1 12rem; width: auto; max-width: 26rem }
.finders select { width: auto }

.note-cards {
  display: grid;
  grid-template-columns: repeat(auto-fill, minmax(min(20rem, 100%), 1fr));
  gap: 1rem;
  padding: 0;
  list-style: none;
}
.note-card { position: relative; display: flex; flex-direction: column; gap: .5rem; margin: 0; border-top: 3px solid var(--tint) }
.note-card > :is(h2, p) { margin: 0 }
.note-card:hover { box-shadow: 0 2px 10px rgb(0 0 0 / .09) }
.note-card h2 { font-family: var(--font-heading); font-size: 1.2rem; line-height: 1.3 }
.note-card h2 a { color: inherit; text-decoration: none }

/* The whole card is the link. */
.note-card h2 a::after { content: ""; position: absolute; inset: 0 }
.note-card .row { margin-top: -.4rem; flex-wrap: nowrap }
.note-card small { overflow: hidden; text-overflow: ellipsis; white-space: nowrap }
.note-card .badge { flex: none }
.excerpt { display: -webkit-box; -webkit-box-orient: vertical; -webkit-line-clamp: 3; overflow: hidden; overflow-wrap: anywhere }
.ends { font-weight: 500 }

@media (width < 48rem) {
  .tallies { grid-template-columns: 1fr 1fr; gap: .5rem }
  .tally { padding: .5rem .75rem }
  .finders input { flex-basis: 100%; max-width: none }
  .finders select { flex: 1; min-width: 0 }
}
