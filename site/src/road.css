.road {
  --line: 30%;
  --gap: 15.5%;
  --size: min(12.5cqw, 54cqh, (100cqh - 1.3rem) * 0.68);
  --feet: max(19%, 1.3rem);
  --stride: 320ms;
  position: relative;
  container-type: size;
  background:
    linear-gradient(rgb(43 33 64 / 0.14), transparent 14px),
    radial-gradient(ellipse 26px 7px at 30px 20px, #e2cfa9 96%, transparent) 0 0 / 130px 58px,
    radial-gradient(ellipse 18px 6px at 96px 47px, #e2cfa9 96%, transparent) 0 0 / 130px 58px,
    #ebdbb9;
}

.road.marching { --marching: running; }

ol { margin: 0; padding: 0; list-style: none; }

/* The line is chalked across the road, with a spotlight on it. */
.line {
  position: absolute;
  inset: 0 auto 0 var(--line);
  width: 12px;
  translate: -50% 0;
  background: repeating-conic-gradient(var(--ink) 0 25%, var(--paper) 0 50%) 0 0 / 12px 12px;
}

.line svg {
  position: absolute;
  bottom: calc(var(--feet) - var(--size) * 0.16);
  left: 50%;
  width: calc(var(--size) * 1.56);
  max-width: none;
  translate: -50% 0;
  rotate: -90deg;
}

.spotlight { fill: #fffdf4; stroke: #d5c094; stroke-width: 5; }
.halted .spotlight { stroke: var(--velvet); }

.timer {
  fill: none;
  stroke: var(--ink);
  stroke-width: 5;
  stroke-dasharray: 1;
  animation: run-out linear forwards;
}

.walker {
  position: absolute;
  bottom: var(--feet);
  left: calc(var(--line) + var(--place) * var(--gap));
  width: var(--size);
  margin: 0;
  translate: -50% 0;
  scale: 0.92;
  transform-origin: bottom;
}

.walker[aria-current="true"] { z-index: 1; scale: 1.12; }

.name {
  position: absolute;
  top: 100%;
  left: 50%;
  width: max-content;
  padding: 0.1em 0.6em;
  translate: -50% 0.2em;
  border-radius: 0.8em;
  font-size: clamp(0.72rem, 7.5cqh, 1rem);
  font-weight: 700;
  line-height: 1.25;
  text-align: center;
}

[aria-current="true"] .name { background: var(--ink); color: var(--paper); }

.mark, .tally {
  position: absolute;
  display: grid;
  place-items: center;
  border: 2px solid var(--ink);
  border-radius: 50%;
  aspect-ratio: 1;
  font-weight: 800;
  line-height: 1;
  animation: pop 180ms ease-out;
}

.mark {
  top: 0;
  left: -4%;
  width: 1.8em;
  font-size: max(var(--size) * 0.14, 0.55rem);
  background: var(--paper);
}

.mark.wrong { background: var(--velvet); color: white; }

.tally {
  z-index: 2;
  bottom: calc(var(--feet) + var(--size) * 0.98);
  left: calc(var(--line) + var(--size) * 0.42);
  width: 2em;
  background: var(--gold);
  font-size: max(var(--size) * 0.21, 0.75rem);
}

@media (orientation: portrait) {
  .road { --line: 29%; --gap: 20.5%; --size: min(18.5cqw, 54cqh, (100cqh - 2.2rem) * 0.75); --feet: max(27%, 2.2rem); }
  .line svg { bottom: calc(var(--feet) - var(--size) * 0.08); width: calc(var(--size) * 1.4); }
  .name { max-width: 19.5cqw; padding-inline: 0.35em; font-size: 0.72rem; }
}

/* A friend who's choosing needs to see all four of the marchers to come, so the view moves along. */
.road.looking-ahead { --line: 11%; --gap: 19.8%; }
.looking-ahead .name { max-width: 19.4cqw; padding-inline: 0.25em; }

@media (prefers-reduced-motion: no-preference) {
  .line { transition: left 260ms ease-out; }
  .walker { transition: left 260ms ease-out, scale 260ms ease-out; }
  .marching .walker:last-child { animation: join 260ms ease-out; }
}

@keyframes run-out { to { stroke-dashoffset: -1; } }
@keyframes join { from { translate: 110% 0; } }
@keyframes pop { from { scale: 1.5; } }
