<style>
text { font-family: "Liberation Sans", Arial, Helvetica, sans-serif; fill: #1f2933; }
.paper { fill: #fff; }
.panel { fill: #f6f7f9; stroke: #dde1e6; }
.title { font-size: 21px; }
.note { font-size: 12px; fill: #52606d; }
.folio { font-size: 13px; fill: #52606d; text-anchor: end; }
.label { font-size: 12px; text-anchor: middle; }
.chance { font-size: 11px; font-weight: bold; text-anchor: middle; }
.caption { font-size: 11px; fill: #52606d; text-anchor: middle; }
.line, .hook { fill: none; stroke: #8a96a3; stroke-width: 1.4; stroke-linejoin: round; }
.event rect, .more rect, .gate path, .failure circle, .triangle path {
  fill: #fff; stroke: #52606d; stroke-width: 1.3; stroke-linejoin: round;
}
.more rect { stroke-dasharray: 4 3; }
.gate path { fill: #e4e8ec; }
.failure .ring { fill: none; }
.triangle path { fill: #fdeeb3; }
.gate text, .failure text, .triangle text { font-size: 11px; font-weight: bold; text-anchor: middle; }
.triangle text { font-size: 13px; }
.single_route, .pair_bed, .pair_route { fill: none; stroke-width: 3.2; stroke-linejoin: round; }
.single_route { stroke: #e03a2f; }
.pair_bed { stroke: #bcd7f5; }
.pair_route { stroke: #1659b5; stroke-dasharray: 6 6; }
.single rect { fill: #fde9e6; stroke: #c9281d; stroke-width: 2; }
.pair rect { fill: #e7f0fc; stroke: #1659b5; }
.single .hook, .single .failure circle { stroke: #c9281d; }
.pair .hook, .pair .failure circle { stroke: #1659b5; }
.single .failure .disc { fill: #c9281d; }
.pair .failure .disc { fill: #bcd7f5; }
.single .failure text { fill: #fff; }
.section { font-size: 15px; font-weight: bold; }
.cell { font-size: 13px; }
.tag { font-size: 13px; font-weight: bold; }
.finding rect { stroke: none; }
.fix rect { fill: #eef0f3; }
.single .tag { fill: #c9281d; }
.pair .tag { fill: #1659b5; }
/* An ordinary page is just over 1.41 times as wide as it's high, so this fits it inside any margins. */
@media print { .fault-sheet { width: min(100vw, 141vh); height: auto; } }
</style>
