<style>
.layer-base { stroke: #8a3b12; stroke-width: 1.3; stroke-dasharray: 2 3 }
.layer-name { font-family: monospace; font-size: 12px; font-style: italic; fill: #8a3b12 }
</style>
