<svg xmlns="http://www.w3.org/2000/svg" width="1000" height="700">
  <!-- The clouds that years of wiping leave on a slate. -->
  <filter id="dust" x="0" y="0" width="1" height="1">
    <feTurbulence type="fractalNoise" baseFrequency="0.003 0.007" numOctaves="4" seed="11" stitchTiles="stitch"/>
    <feColorMatrix values="0 0 0 0 0.85  0 0 0 0 0.92  0 0 0 0 0.95  0 0 0 0.17 -0.065"/>
  </filter>
  <rect width="1000" height="700" filter="url(#dust)"/>
</svg>
