.fjord {
  --fog: #f4f5f3;
  position: relative;
  width: 100%;
  aspect-ratio: 6;
  min-height: 7rem;
  overflow: hidden;
  background: linear-gradient(#cfe4ee, #f8ecd6 75%);
}

.shore { position: absolute; width: 100%; height: 100%; max-width: none }
.sun { fill: #f6cf7d }
.far { fill: #8fadbf }
.snow { fill: #fbfcfc }
.near { fill: #47705f }
.house { fill: #b8452f }
.water { fill: #2a6b89 }
.ripples { stroke: #ffffff59; stroke-width: 2; stroke-linecap: round }
.sail { fill: #fffaf0; stroke: #3a2a2066; stroke-width: .75 }
.hull { fill: #4a2f22 }

/* The course is narrower than the picture, so that the boat is whole at both ends. */
.course { position: absolute; inset: 0 4.5rem 0 .5rem }
.boat { position: absolute; bottom: 5%; left: var(--read); width: 4rem }

.fog {
  position: absolute;
  inset: 0 0 0 var(--read);
  background: linear-gradient(90deg, transparent 1rem, color-mix(in srgb, var(--fog) 82%, transparent) 10rem, var(--fog));
}

@media (prefers-reduced-motion: no-preference) {
  .boat, .fog { transition: left 1.2s ease-in-out }
}

@media (prefers-color-scheme: dark) {
  .fjord { --fog: #262d33; background: linear-gradient(#12222f, #2b3d4a 75%) }
  .sun { fill: #e7e3cf }
  .far { fill: #3b5567 }
  .snow { fill: #9fb4c2 }
  .near { fill: #20392f }
  .water { fill: #123a50 }
  .hull { fill: #a9744f }
}
