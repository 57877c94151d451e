.road {
  --line: 30%;
  --gap: 15.5; /* Between marchers, in hundredths of the road. */
  --tag-type: clamp(0.72rem, min(7.5cqh, 1.8cqw), 1rem);
  /* A long name takes two lines, or three in an upright window. */
  --tag-room: calc(var(--tag-type) * 2.95);
  --size: min(12.5cqw, 54cqh, (100cqh - var(--tag-room)) * 0.68);
  --feet: max(19%, var(--tag-room));
  --stride: 320ms;
  position: relative;
  container-type: size;
  background:
    linear-gradient(rgb(43 33 64 / 0.14), transparent 14px),
    radial-gradient(ellipse 26px 7px at 30px 20px, #e2cfa9 96%, transparent) 0 0 / 130px 58px,
    radial-gradient(ellipse 18px 6px at 96px 47px, #e2cfa9 96%, transparent) 0 0 / 130px 58px,
    #ebdbb9;
}

.road.marching { --marching: running; }

ol { margin: 0; padding: 0; list-style: none; }

/* The line is chalked across the road, with a spotlight on it. */
.line {
  position: absolute;
  inset: 0 auto 0 var(--line);
  width: 12px;
  translate: -50% 0;
  background: repeating-conic-gradient(var(--ink) 0 25%, var(--paper) 0 50%) 0 0 / 12px 12px;
}

.line svg {
  position: absolute;
  bottom: calc(var(--feet) - var(--size) * 0.16);
  left: 50%;
  width: calc(var(--size) * 1.56);
  max-width: none;
  translate: -50% 0;
  rotate: -90deg;
}

.spotlight { fill: #fffdf4; stroke: #d5c094; stroke-width: 5; }
.halted .spotlight { stroke: var(--velvet); }

.timer {
  fill: none;
  stroke: var(--ink);
  stroke-width: 5;
  stroke-dasharray: 1;
  animation: run-out linear forwards;
}

.walker {
  position: absolute;
  bottom: var(--feet);
  left: calc(var(--line) + var(--place) * var(--gap) * 1%);
  width: var(--size);
  margin: 0;
  translate: -50% 0;
  scale: 0.92;
  transform-origin: bottom;
}

.walker[aria-current="true"] { z-index: 1; scale: 1.12; }

/* A tag wraps before it reaches its neighbor's, even the one at the line, which is drawn larger. */
.name {
  position: absolute;
  top: 100%;
  left: 50%;
  width: max-content;
  max-width: calc(var(--gap) * 0.95cqw);
  padding: 0.1em 0.35em;
  translate: -50% 0.2em;
  border-radius: 0.8em;
  font-size: var(--tag-type);
  font-weight: 700;
  line-height: 1.1;
  text-wrap: balance;
  text-align: center;
}

[aria-current="true"] .name { background: var(--ink); color: var(--paper); }

.mark, .tally {
  position: absolute;
  display: grid;
  place-items: center;
  border: 2px solid var(--ink);
  border-radius: 50%;
  aspect-ratio: 1;
  font-weight: 800;
  line-height: 1;
  animation: pop 180ms ease-out;
}

.mark {
  top: 0;
  left: -4%;
  width: 1.8em;
  font-size: max(var(--size) * 0.14, 0.55rem);
  background: var(--paper);
}

.mark.wrong { background: var(--velvet); color: white; }

.tally {
  z-index: 2;
  bottom: calc(var(--feet) + var(--size) * 0.98);
  left: calc(var(--line) + var(--size) * 0.42);
  width: 2em;
  background: var(--gold);
  font-size: max(var(--size) * 0.21, 0.75rem);
}

/* Upright */
@media (orientation: portrait) {
  .road { --line: 29%; --gap: 20.5; --tag-type: 0.72rem; --tag-room: 3rem; --size: min(18.5cqw, 54cqh, (100cqh - var(--tag-room)) * 0.75); --feet: max(27%, var(--tag-room)); }
  .line svg { bottom: calc(var(--feet) - var(--size) * 0.08); width: calc(var(--size) * 1.4); }
}

/* A friend who's choosing needs to see all four of the marchers to come, so the view moves along. */
.road.looking-ahead { --line: 11%; --gap: 19.8; }

@media (prefers-reduced-motion: no-preference) {
  .line { transition: left 260ms ease-out; }
  .walker { transition: left 260ms ease-out, scale 260ms ease-out; }
  .marching .walker:last-child { animation: join 260ms ease-out; }
}

@keyframes run-out { to { stroke-dashoffset: -1; } }
@keyframes join { from { translate: 110% 0; } }
@keyframes pop { from { scale: 1.5; } }
