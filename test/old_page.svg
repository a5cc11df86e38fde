<svg class="fault-sheet" xmlns="http://www.w3.org/2000/svg" width="1123" height="794" viewBox="0 0 1123 794">
<title>Leak, page 1</title>
<style>
text { font-family: "Liberation Sans", Arial, Helvetica, sans-serif; fill: #1f2933; }
.paper { fill: #fff; }
.panel { fill: #f6f7f9; stroke: #dde1e6; }
.title { font-size: 21px; }
.note { font-size: 12px; fill: #52606d; }
.folio { font-size: 13px; fill: #52606d; text-anchor: end; }
.label { font-size: 12px; text-anchor: middle; }
.chance { font-size: 11px; font-weight: bold; text-anchor: middle; }
.caption { font-size: 11px; fill: #52606d; text-anchor: middle; }
.line, .hook { fill: none; stroke: #8a96a3; stroke-width: 1.4; stroke-linejoin: round; }
.event rect, .more rect, .gate path, .failure circle, .triangle path {
  fill: #fff; stroke: #52606d; stroke-width: 1.3; stroke-linejoin: round;
}
.more rect { stroke-dasharray: 4 3; }
.gate path { fill: #e4e8ec; }
.failure .ring { fill: none; }
.triangle path { fill: #fdeeb3; }
.gate text, .failure text, .triangle text { font-size: 11px; font-weight: bold; text-anchor: middle; }
.triangle text { font-size: 13px; }
.single_route, .pair_bed, .pair_route { fill: none; stroke-width: 3.2; stroke-linejoin: round; }
.single_route { stroke: #e03a2f; }
.pair_bed { stroke: #bcd7f5; }
.pair_route { stroke: #1659b5; stroke-dasharray: 6 6; }
.single rect { fill: #fde9e6; stroke: #c9281d; stroke-width: 2; }
.pair rect { fill: #e7f0fc; stroke: #1659b5; }
.single .hook, .single .failure circle { stroke: #c9281d; }
.pair .hook, .pair .failure circle { stroke: #1659b5; }
.single .failure .disc { fill: #c9281d; }
.pair .failure .disc { fill: #bcd7f5; }
.single .failure text { fill: #fff; }
.section { font-size: 15px; font-weight: bold; }
.cell { font-size: 13px; }
.tag { font-size: 13px; font-weight: bold; }
.finding rect { stroke: none; }
.fix rect { fill: #eef0f3; }
.single .tag { fill: #c9281d; }
.pair .tag { fill: #1659b5; }
</style>
<rect class="paper" width="1123" height="794"/>
<text class='title' x='40' y='49'>Leak</text>
<text class="folio" x="1083" y="49">Page 1 of 2</text>
<g transform="translate(40 68)">
<g id="branch-0" transform="translate(0 0)">
<rect class="panel" width="1043" height="264" rx="8"/>
<g class='heading'><text class='note' x='10' y='22'>Top fault</text></g>
<g transform='translate(521 36)'>
<path class='single_route' d='M0 44V103H-73V115'/>
<path class='single_route' d='M0 44V103H73V115'/>
<g class='event single'><g class='gate' transform='translate(0 53)'><path d='M-22 38Q-22 10 0 0Q22 10 22 38Q0 28 -22 38Z'/><text y='26'>ANY</text></g><rect x='-67' y='0' width='134' height='44' rx='5'/><text class='label' x='0' y='26'>Leak</text></g>
<g class='event single'><path class='hook' d='M-73 159V169'/><g class='failure' transform='translate(-73 168)'><circle class='disc' cy='19' r='19'/><text y='23'>F1</text></g><rect x='-140' y='115' width='134' height='44' rx='5'/><text class='label' x='-73' y='141'>Hose bursts</text></g>
<g class='event single'><path class='hook' d='M73 159V169'/><g class='failure' transform='translate(73 168)'><circle class='disc' cy='19' r='19'/><text y='23'>F2</text></g><rect x='6' y='115' width='134' height='44' rx='5'/><text class='label' x='73' y='141'>Seal tears</text></g>
</g></g>
</g>
<g class="key" transform="translate(40 740)"><g transform='translate(17 2) scale(0.75)'><path class='single_route' d='M-21 19H21'/></g><text class='note' x='40' y='12'>Route of a</text><text class='note' x='40' y='28'>single failure</text><g transform='translate(151 2) scale(0.75)'><path class='pair_bed' d='M-21 19H21'/><path class='pair_route' d='M-21 19H21'/></g><text class='note' x='174' y='12'>Route of</text><text class='note' x='174' y='28'>a pair</text><g transform='translate(285 2) scale(0.75)'><g class='gate' transform='translate(0 0)'><path d='M-20 36V18A20 18 0 0 1 20 18V36Z'/><text y='26'>ALL</text></g></g><text class='note' x='308' y='12'>Needs all</text><text class='note' x='308' y='28'>its causes</text><g transform='translate(419 2) scale(0.75)'><g class='gate' transform='translate(0 0)'><path d='M-22 38Q-22 10 0 0Q22 10 22 38Q0 28 -22 38Z'/><text y='26'>ANY</text></g></g><text class='note' x='442' y='12'>Needs any</text><text class='note' x='442' y='28'>one cause</text><g transform='translate(553 2) scale(0.75)'><g class='gate' transform='translate(0 0)'><path d='M-22 38Q-22 10 0 0Q22 10 22 38Q0 28 -22 38Z'/><text y='26'>≥2</text></g></g><text class='note' x='576' y='12'>Needs at least</text><text class='note' x='576' y='28'>that many</text><g transform='translate(687 2) scale(0.75)'><g class='failure' transform='translate(0 0)'><circle class='disc' cy='19' r='19'/><text y='23'>F</text></g></g><text class='note' x='710' y='20'>A failure</text><g transform='translate(821 2) scale(0.75)'><g class='failure' transform='translate(0 0)'><circle class='ring' cy='19' r='22.5'/><circle class='disc' cy='19' r='19'/><text y='23'>F</text></g></g><text class='note' x='844' y='12'>One failure in</text><text class='note' x='844' y='28'>several places</text><g transform='translate(955 2) scale(0.75)'><g class='triangle' transform='translate(0 0)'><path d='M0 0L23 36H-23Z'/><text y='31'>n</text></g></g><text class='note' x='978' y='12'>Drawn as</text><text class='note' x='978' y='28'>branch n</text></g>
</svg>
