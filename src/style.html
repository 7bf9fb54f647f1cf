<style>
text { fill: #9aa7b8; font: 12px "Helvetica Neue", Arial, "Liberation Sans", sans-serif }
.page { fill: #121821 }
.plot { fill: #090d13 }
.title { fill: #eef2f7; font-size: 22px; font-weight: bold }
.heading { fill: #7df0c0; font-size: 17px; font-weight: bold }
.facts { fill: #d5dce6; font-size: 14px }
.price { text-anchor: end }
.time { text-anchor: middle }
.rule { fill: none; stroke: #465264 }
.heat { shape-rendering: crispEdges }
.best { fill: none; stroke-width: 1.5; stroke-linecap: square }
.best.buy { stroke: #c4ecff }
.best.sell { stroke: #ffe2b0 }
.halo { fill: none; stroke: #090d13; stroke-width: 3.5; opacity: 0.5 }
.spikes { stroke-width: 1; opacity: 0.3 }
.trade { opacity: 0.85 }
.trade circle { stroke: #090d13 }
.trade .buy { fill: #c4ecff }
.trade .sell { fill: #ffe2b0 }
.gap { fill: url(#hatch) }
.gap-label { fill: #eef2f7; text-anchor: middle; stroke: #090d13; stroke-width: 4; paint-order: stroke }
.small { font-size: 10px }
.beyond { fill: #d5dce6 }
.total { fill: none; stroke: #9aa7b8 }
.total-area { fill: #222c3b }
.zoom-frame { fill: none; stroke: #7df0c0; stroke-width: 1.5 }
.moment { stroke: #7df0c0; stroke-dasharray: 4 3 }
.conflict { fill: #ff5c8a }
.odd { fill: #c39bff }
</style>
<pattern id="hatch" width="8" height="8" patternUnits="userSpaceOnUse" patternTransform="rotate(45)">
<rect width="8" height="8" fill="#090d13" opacity="0.35"/><rect width="1.5" height="8" fill="#d5dce6" opacity="0.55"/>
</pattern>
