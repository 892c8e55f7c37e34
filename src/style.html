<style>
svg { font: 12px Helvetica, Arial, sans-serif; stroke-linejoin: round; fill: none }
text { fill: #33312c }
.paper { fill: #fdfcf8 }
.title { font-size: 24px; font-weight: bold }
.subtitle { font-size: 14px }
.accepted { font-size: 14px; font-weight: bold; fill: #2c6b38 }
.rejected { font-size: 14px; font-weight: bold; fill: #d01818 }
.centred { text-anchor: middle }
.before { text-anchor: end }
.strong { font-size: 15px; font-weight: bold }
.halo { paint-order: stroke; stroke: #fdfcf8; stroke-width: 3 }
.frame { stroke: #33312c }
.grid { stroke: #33312c; stroke-opacity: 0.12 }
.boundary { stroke: #7a2f8a; stroke-width: 2; stroke-dasharray: 14 4 2 4 }
.rock { fill: #cdc3ad }
.dug { fill: #e3edf1 }
.old-ground { stroke: #4d7a3c; stroke-width: 1.2; stroke-dasharray: 6 4 }
.new-ground { stroke: #33312c; stroke-width: 1.5 }
.road-cut { stroke: #e58a1f; stroke-width: 5 }
.small { font-size: 10px }
.land { fill: #e4ecd3 }
.undug { fill: #e4ecd3; stroke: #e4ecd3 }
.margin { stroke: #c45ae0; stroke-opacity: 0.18 }
.bench { stroke: #55636b; stroke-width: 0.6 }
.ticks { stroke: #55636b; stroke-width: 0.5 }
.rim { stroke: #33312c; stroke-width: 1.8 }
.road { fill: #f4bd6c; stroke: #9a5a10 }
.arrows { stroke: #9a5a10; stroke-width: 1.5; stroke-linecap: round }
.section { stroke: #1f4f8a; stroke-dasharray: 10 4 }
.start { fill: #fdfcf8; stroke: #55636b }
.chosen { fill: #ffd84d; stroke: #33312c; stroke-width: 2 }
.closest { stroke: #2c6b38; stroke-width: 2.5 }
.breach { stroke: #d01818; stroke-width: 4; stroke-linecap: round }
.contour { stroke: #a3b383; stroke-linecap: round }
.contour-level { fill: #66784a }
.key { font-size: 11px }
.thick { stroke-width: 12 }
</style>
