<svg xmlns="http://www.w3.org/2000/svg" width="240" height="240">
  <!-- A mask with pits in it, which makes any line look like chalk. -->
  <filter id="pits" x="0" y="0" width="1" height="1">
    <feTurbulence type="fractalNoise" baseFrequency="0.7" numOctaves="2" seed="4" stitchTiles="stitch"/>
    <feComponentTransfer><feFuncA type="linear" slope="2.7" intercept="-0.48"/></feComponentTransfer>
  </filter>
  <rect width="240" height="240" filter="url(#pits)"/>
</svg>
