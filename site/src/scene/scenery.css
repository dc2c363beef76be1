/* The sky goes on up behind the banner. */
.scenery { overflow: visible; will-change: transform }

.zenith { stop-color: light-dark(#8cc2d8, #111831) }
.horizon { stop-color: light-dark(#fbe3c0, #4b3c60) }
.sunlit { stop-color: light-dark(#fff3d633, #b9c4ff14) }
.shaded { stop-color: light-dark(#9a4f3a30, #0d0b2055) }

.stars { stroke: light-dark(transparent, #fffc); stroke-width: 22; stroke-linecap: round }
.halo { fill: light-dark(#fff6dc55, #e9ecff14) }
.sun { fill: light-dark(#fff8e3, #e9ecf8) }
.clouds { stroke: light-dark(#fff, #39405f); opacity: 0.6; stroke-width: 270; stroke-linecap: round }

.far { fill: light-dark(#c3bfcb, #373556) }
.middle { fill: light-dark(#9aafb2, #2a2f4a) }
.near { fill: light-dark(#749588, #20293c) }

.shade-0 { fill: light-dark(#f3dcb9, #6c6275) }
.shade-1 { fill: light-dark(#eed3ae, #655b6f) }
.shade-2 { fill: light-dark(#e9cba5, #5f566a) }
.shade-3 { fill: light-dark(#e4c39c, #595065) }
.shade-4 { fill: light-dark(#dcb791, #524a5f) }
.shade-5 { fill: light-dark(#d0a783, #494257) }
.cracks { fill: none; stroke: light-dark(#a5764f55, #28233888); stroke-width: 16; stroke-linejoin: round }

.turf { fill: none; stroke: light-dark(#6f9558, #2e4a43); stroke-width: 110; stroke-linecap: round; stroke-linejoin: round }
.meadow { fill: var(--meadow) }
.tufts { fill: none; stroke: light-dark(#86a868, #35574b); stroke-width: 20; stroke-linecap: round }
.boulder { fill: light-dark(#a9937f, #433e52) }
.trunk { fill: light-dark(#5c4636, #1b1a22) }
.needles { fill: light-dark(#38604f, #15282b) }
