/* Lengths here are from the middle of the scene. A ball that has left the deck only goes outward,
   so the edges that matter are those that it's heading for. */
.pointer {
  --unit: min(var(--drawing-width) / var(--units-across), 100cqh / var(--units-down));
  --shift: calc(var(--drawing-left) + var(--drawing-width) / 2 - 50cqw);
  --half-width: calc(50cqw + var(--overhang));
  --half-height: calc(50cqh + min(var(--dy), 0) * 6px); /* The tilts shade the top edge. */
  --size: clamp(26px, 70 * var(--unit), 52px);

  /* How far the ball's rim is past an edge. Until that's above 0, the pointer has no size. */
  --past: calc(
    14 * var(--unit) + max(
      var(--dx) * (var(--ball-x) * var(--unit) + var(--shift)) - var(--half-width),
      var(--dy) * var(--ball-y) * var(--unit) - var(--half-height)
    )
  );

  /* The pointer slides from the ball's shadow, along its track, until it's just inside an edge. */
  --x: calc(var(--shadow-x) * var(--unit) + var(--shift));
  --y: calc(var(--shadow-y) * var(--unit));
  --slide: calc(
    min(var(--half-width) - var(--dx) * var(--x), var(--half-height) - var(--dy) * var(--y))
      - var(--size) / 2 - 1px
  );

  position: absolute;
  z-index: 1;
  left: calc(50% + var(--x) + var(--dx) * var(--slide));
  top: calc(50% + var(--y) + var(--dy) * var(--slide));
  width: clamp(0px, var(--past) * 10000, var(--size));
  aspect-ratio: 1;
  translate: -50% -50%;
  filter: drop-shadow(0 0 2px var(--slate)) drop-shadow(0 0 2px var(--slate));
  color: white;
  pointer-events: none;
}

.pointer :global(.arrow) { display: block; width: 100%; height: 100%; stroke-width: 6 }

@supports not (overflow-clip-margin: 1px) {
  .pointer { --overhang: 0px }
}
