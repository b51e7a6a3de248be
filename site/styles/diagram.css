.diagram {
  --names: 8.25rem;

  > header { display: flex; flex-wrap: wrap; align-items: center; gap: 0.25rem 0.75rem }
  > header p { flex: 1 1 12rem; margin: 0; font-size: 0.82rem }
}

.lanes { position: relative; isolation: isolate; display: grid; gap: 3px; user-select: none }
.lane { display: grid; grid-template-columns: var(--names) minmax(0, 1fr); align-items: center }
.lane-name { font-size: 0.82rem; font-weight: 550; line-height: 1; white-space: nowrap }
.lane-name small { color: var(--muted-foreground); font-size: 0.9em; font-weight: 400 }
.track { position: relative; height: var(--height); font-size: 0.7rem; font-variant-numeric: tabular-nums }

.lane.axis { --height: 2.5rem; align-items: end }
.lane.axis .track { border-bottom: 2px solid var(--foreground); overflow: clip; overflow-clip-margin: 2px }
.lane.survey { --height: 3rem }
.lane.survey .track { border-bottom: 1px solid var(--border) }
.lane.needs { --height: 0.9rem; margin-top: 0.7rem }
.lane.jobs { --height: 2rem }

.tick { position: absolute; bottom: 0; height: 4px; border-left: 1px solid; color: var(--muted-foreground) }
.tick span { position: absolute; bottom: 2px; translate: -50% }
.tick.at-start span { translate: 0 }
.tick.at-end span { translate: -100% }

/* The cursor's own label is there. */
@media screen { .tick.covered span { opacity: 0 } }

/* The border is the mark, which stays even if the name has no room at all. */
.landmark {
  position: absolute;
  top: 0;
  display: flex;
  height: 1lh;
  container-type: inline-size;
  border-left: 2px solid;
  color: var(--primary-text);
  font-weight: 600;
  white-space: nowrap;

  /* The line under a name ties it to its own mark, where it stands between two. */
  span { margin-inline: 0 5px; padding-inline: 3px 0; overflow: hidden; border-bottom: 1px solid; text-overflow: ellipsis }

  &.backward { justify-content: end; translate: -100%; border-left: 0; border-right: 2px solid }
  &.backward span { margin-inline: 5px 0; padding-inline: 0 3px }
}

/* A sliver of a letter would look like another mark. */
@container (width < 14px) { .landmark span { display: none } }

/* Each block is a container, so that its label can go when there's no room for it. */
.block { position: absolute; top: 0; bottom: 0; container-type: inline-size; min-width: 1px }

.block.mark {
  display: grid;
  place-items: center;
  background: var(--tone);
  color: var(--on-tone);
  white-space: nowrap;

  b { font-size: 0.8rem }
  &[data-tone="unknown"] span { padding-inline: 3px; border-radius: 2px; background: var(--card) }
}

/* On a long road, a few unknown meters are under a pixel wide, and sound road mustn't cover them. */
.block.mark[data-tone="unknown"] { z-index: 2; min-width: 2px; box-shadow: inset 0 0 0 1px light-dark(#8d8579, #7d766d) }
.block.mark:not([data-tone="unknown"], [data-tone="sound"]), .block.added, .block.doubt { z-index: 1 }

.block.reading {
  display: flex;
  flex-direction: column-reverse;
  align-items: center;

  i { flex: none; width: 100%; min-height: 1px; background: var(--tone, light-dark(#d9d1c4, #4a433c)) }
  span { background: var(--card); color: var(--muted-foreground); line-height: 1.2 }
  &[data-tone] span { color: var(--foreground); font-weight: 600 }
}

.block.added { border-bottom: 4px solid var(--foreground); box-shadow: inset 0 -1px var(--card) }
.block.doubt { background: var(--hatch-on-color) }
.block.unfunded { z-index: 1; top: -2px; height: 6px; background: var(--checkers) }
.track hr { position: absolute; inset-inline: 0; margin: 0; border: 0; border-top: 1px dashed; color: var(--foreground); opacity: 0.35 }

.over-lanes { position: absolute; z-index: 3; inset: 2.6rem 0 0 var(--names); --height: 100%; cursor: crosshair; touch-action: pan-y }
.cursor { position: absolute; top: 0; bottom: -3px; border-left: 1.5px solid var(--foreground) }

.cursor b {
  position: absolute;
  bottom: 100%;
  padding: 0 0.35rem;
  border-radius: 4px;
  background: var(--foreground);
  color: var(--card);
  line-height: 1.15rem;
  translate: -50%;
}


.block.spotlight {
  bottom: -5px;
  border-block: 4px solid var(--foreground);
  background: light-dark(#3b2a1a1f, #ffffff24);
  box-shadow: 0 0 0 0.5px var(--foreground);
}

@container (width < 24px) { .block.mark b { font-size: 0.68rem; line-height: 1; writing-mode: vertical-rl } }
@container (width < 8px) { .block b { display: none } }
@container (width < 15px) { .block.reading span { display: none } }
@container (width < 54px) { .block.mark span { display: none } }
@container (width < 76px) { .survey .block.mark span { display: none } }

.zoom-buttons { display: flex; margin-block: -0.25rem }
.lane.zoom { margin-block: -0.3rem; font-variant-numeric: tabular-nums }

.legend {
  display: flex;
  flex-wrap: wrap;
  gap: 0.15rem 0.6rem;
  margin: 0;
  padding: 0;
  color: var(--muted-foreground);
  font-size: 0.72rem;
  list-style: none;

  li { display: flex; align-items: center; gap: 0.3rem; margin: 0 }
}

/* Its height is set, so that the page doesn't jump as the pointer moves along the road. */
.inspector {
  display: grid;
  grid-template-columns: minmax(0, 1.6fr) minmax(0, 1fr) minmax(0, 1fr);
  gap: 0.6rem 1rem;
  min-height: 8.2rem;
  padding: 0.55rem 0.75rem;
  border-radius: 8px;
  background: var(--paper);
  font-size: 0.85rem;
  line-height: 1.35;

  dl { display: grid; align-content: start; gap: 0.2rem; margin: 0 }
  dl div { display: grid; grid-template-columns: 6.1rem 1fr }
  dt, dd, p { margin: 0; font-size: inherit }
  small, p { color: var(--muted-foreground) }
  .cost { color: inherit }
  h3 { margin: 0 0 0.15rem; font-size: 0.9rem }
}
