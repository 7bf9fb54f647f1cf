<style>
text { fill: #9aa7b8; font: 12px "Helvetica Neue", Arial, "Liberation Sans", sans-serif }
.page { fill: #121821 }
.plot { fill: #090d13 }
.title { fill: #eef2f7; font-size: 22px; font-weight: bold }
.price { text-anchor: end }
.time { text-anchor: middle }
.rule { fill: none; stroke: #465264 }
.heat { shape-rendering: crispEdges }
</style>
