.timeline { --names: 17rem; position: relative; display: grid; gap: .6rem; padding-bottom: 2rem }

.years { position: relative; height: 1.25rem; margin-left: var(--names) }
.year {
  position: absolute;
  padding-left: .3rem;
  border-left: 1px solid var(--border);
  font-size: .75rem;
  color: var(--muted-foreground);
}

.lane { display: grid; grid-template-columns: var(--names) 1fr; align-items: center }
.lane-name { padding-right: 1.25rem; font-size: .9rem; line-height: 1.3; overflow-wrap: anywhere }
.lane-name small { display: block; color: var(--muted-foreground) }

.track { position: relative; isolation: isolate; height: 1.75rem; margin: 0; padding: 0; list-style: none; border-radius: 4px; background: var(--muted) }
.stretch {
  container-type: inline-size;
  position: absolute;
  inset-block: 0;
  min-width: 3px;
  margin: 0;
  overflow: hidden;
  border-left: 3px solid var(--tone);
  background: color-mix(in srgb, var(--tint) 26%, var(--card));
  font-size: .75rem;
  line-height: 1.75rem;
  white-space: nowrap;
}
.stretch > span { display: block; padding-inline: .4rem; overflow: hidden; text-overflow: ellipsis }

/* A fall of a few days would otherwise be hidden by the stretch that follows it. */
.stretch[data-tone=danger] { z-index: 1 }

/* The patterns tell it from a safe stretch, and each kind from the others, without the help of color. */
:is(.stretch, .swatch)[data-tone=danger] {
  --ink: color-mix(in srgb, var(--tint) 30%, transparent);
  background-image: repeating-linear-gradient(135deg, transparent 0 6px, var(--ink) 6px 9px);
}
:is(.stretch, .swatch)[data-pattern=replaced] { background-image: repeating-linear-gradient(transparent 0 4px, var(--ink) 4px 6px) }
:is(.stretch, .swatch)[data-pattern=stayed] { background-image: repeating-linear-gradient(90deg, transparent 0 4px, var(--ink) 4px 7px) }
:is(.stretch, .swatch)[data-pattern=ended] { background-image: radial-gradient(var(--ink) 2px, transparent 2.5px); background-size: 7px 7px }

.key { grid-column: -2; display: flex; flex-wrap: wrap; gap: .1rem 1rem; margin: .2rem 0 0; padding: 0; list-style: none; font-size: .75rem }
.key li { position: relative; z-index: 1; display: flex; align-items: center; gap: .35rem; margin: 0; background: var(--background) }
.swatch { flex: none; width: 1.5rem; height: .9rem; background-color: color-mix(in srgb, var(--tint) 26%, var(--card)) }

/* A short stretch shows only what fits. Its tooltip, and a screen reader, still have it all. */
@container (width < 15rem) { .when { font-size: 0 } }
@container (width < 3.5rem) { .stretch > span { opacity: 0 } }

.markers { position: absolute; inset: 1.4rem 0 0 var(--names); pointer-events: none }
.marker { position: absolute; inset-block: 0 1.4rem; border-left: 2px solid var(--primary) }
.marker span {
  position: absolute;
  top: 100%;
  padding: .1rem .45rem;
  border-radius: 4px;
  background: var(--primary);
  color: var(--primary-foreground);
  font-size: .75rem;
  white-space: nowrap;
}

@media (width < 48rem) {
  .timeline { --names: 0rem }
  .lane { grid-template-columns: 1fr; gap: .25rem }
  .lane-name { position: relative; z-index: 1; padding: 0; background: var(--background) }
}
