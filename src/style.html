<style>
text { font-family: "Liberation Sans", Arial, Helvetica, sans-serif; fill: #1f2933; }
.paper { fill: #fff; }
.panel { fill: #f6f7f9; stroke: #dde1e6; }
.title { font-size: 21px; }
.note { font-size: 12px; fill: #52606d; }
.folio { font-size: 13px; fill: #52606d; text-anchor: end; }
.label { font-size: 12px; text-anchor: middle; }
.caption { font-size: 11px; fill: #52606d; text-anchor: middle; }
.line, .hook { fill: none; stroke: #8a96a3; stroke-width: 1.4; stroke-linejoin: round; }
.event rect, .more rect, .gate path, .failure circle, .triangle path {
  fill: #fff; stroke: #52606d; stroke-width: 1.3; stroke-linejoin: round;
}
.more rect { stroke-dasharray: 4 3; }
.gate path { fill: #e4e8ec; }
.failure .ring { fill: none; }
.triangle path { fill: #fdeeb3; }
.gate text, .failure text, .triangle text { font-size: 11px; font-weight: bold; text-anchor: middle; }
.triangle text { font-size: 13px; }
</style>
