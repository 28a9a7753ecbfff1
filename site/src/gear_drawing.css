.gear {
  display: flex;
  flex-direction: column;
  align-items: center;
  background: var(--water);
}
.gear.missing { color: var(--destructive) }
.gear.missing .links { visibility: hidden }
.gear.missing svg { stroke-dasharray: 1 6 }
.gear svg { width: 2rem; fill: none; stroke: currentColor; stroke-width: 3.5; stroke-linecap: round }

/* One link face on and the next edge on, repeated down the row. */
.links {
  flex: 1;
  width: 0.6rem;
  background: var(--input);
  mask: url(./links.svg) top / 100% auto no-repeat round;
}
.links.heavy { width: 1.1rem; background: currentColor }

.terminal { width: var(--water-width); margin-block: -1px }
.terminal svg { display: block; width: 100% }
.eye { fill: none; stroke: var(--input); stroke-width: 3 }
.float { fill: #f26a21 }
.band { fill: #fff }
.sea { fill: var(--water) }
.sinker { background: var(--water); border-radius: 0 0 var(--radius) var(--radius); overflow: hidden }
.block { fill: var(--input) }
.seabed { fill: light-dark(#dcc9a3, #4d4330) }
