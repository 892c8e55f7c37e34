<style>
svg { font: 12px Helvetica, Arial, sans-serif; stroke-linejoin: round; fill: none }
text { fill: #33312c }
.paper { fill: #fdfcf8 }
.title { font-size: 24px; font-weight: bold }
.subtitle { font-size: 14px }
.accepted { font-size: 14px; font-weight: bold; fill: #2c6b38 }
.rejected { font-size: 14px; font-weight: bold; fill: #d01818 }
.centred { text-anchor: middle }
.before { text-anchor: end }
.strong { font-size: 15px; font-weight: bold }
.halo { paint-order: stroke; stroke: #fdfcf8; stroke-width: 3 }
.frame { stroke: #33312c }
.grid { stroke: #33312c; stroke-opacity: 0.12 }
.boundary { stroke: #7a2f8a; stroke-width: 2; stroke-dasharray: 14 4 2 4 }
.rock { fill: #cdc3ad }
.dug { fill: #e3edf1 }
.old-ground { stroke: #4d7a3c; stroke-width: 1.2; stroke-dasharray: 6 4 }
.new-ground { stroke: #33312c; stroke-width: 1.5 }
.road-cut { stroke: #e58a1f; stroke-width: 5 }
</style>
