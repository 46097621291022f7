.sky {
  position: relative;
  overflow: hidden;
  border: 1px solid var(--line);
  border-radius: var(--radius);
}

.picture {
  position: relative;
  height: clamp(13rem, 33vh, 22rem);
  background: linear-gradient(#070c1f, #142350 45%, #34508a 78%, #b9787a);
}

#panorama { display: block; width: 100%; height: 100%; }

#panorama path {
  fill: none;
  stroke-linecap: round;
  stroke-linejoin: round;
  vector-effect: non-scaling-stroke;
}

#panorama .skyline { fill: var(--trees); }
.star { stroke: #ffffff55; stroke-width: 1.5; }
.star.bright { stroke: #ffffffaa; stroke-width: 2.5; }
.grid { stroke: #ffffff14; }
.track { stroke: var(--blocked); stroke-width: 2; stroke-dasharray: 1 5; }
.track.clear { stroke: #e8eeff; stroke-dasharray: none; }

.height {
  position: absolute;
  left: 0.5rem;
  color: #ffffff99;
  font-size: 0.7rem;
  pointer-events: none;
}

.compass { position: relative; height: 1.6rem; background: var(--trees); font-size: 0.8rem; }
.compass span { position: absolute; translate: -50%; white-space: nowrap; }
.compass small { color: var(--muted-foreground); }

.sketch { position: absolute; top: 0.5rem; right: 0.5rem; box-shadow: inset 0 0 0 1px #4a5c94; }

#panorama .job-track { stroke: var(--kind); stroke-width: 7; stroke-linecap: butt; }

.satellite {
  position: absolute;
  z-index: 1;
  display: grid;
  place-items: center;
  width: 1.9rem;
  height: 1.9rem;
  translate: -50% -50%;
  border-radius: 50%;
  background: #fff;
  color: #0b1330;
  box-shadow: 0 0 1.2rem 0.2rem #ffffff88;
  pointer-events: none;
}

.satellite.unseen {
  border: 1px dashed;
  background: #1c0d14;
  color: var(--blocked);
  box-shadow: none;
}
