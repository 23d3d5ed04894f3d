<style>
text { font: 12px "Helvetica Neue", Helvetica, Arial, sans-serif; fill: #22292f }
.title { font-size: 24px; font-weight: 700 }
.figure { font-size: 26px; font-weight: 700 }
.name { font-size: 15px; font-weight: 700 }
.strong { font-weight: 700 }
.quiet { fill: #5f6b76 }
.tick { font-size: 10px; fill: #6b7680 }
.middle { text-anchor: middle }
.end { text-anchor: end }
.own { fill: #bf2f1c }
.pen { fill: #24659f }
.page { fill: #f4f2ed }
.panel { fill: #fff; stroke: #dfdbd2 }
.notice { fill: #fdf1cf; stroke: #d9a21b }
.window { fill: #f4f2ed }
.grid { stroke: #e9e7e1 }
.axis { stroke: #a9afb5 }
.milk, .dots, .curve, .peers { fill: none; stroke-linecap: round; stroke-linejoin: round }
.milk { stroke: #22292f; stroke-width: .8 }
.dots { stroke: #22292f; stroke-width: 3.2 }
.curve { stroke: #2c8a5b; stroke-width: 1.6 }
.peers { stroke: #9aa1a8; stroke-width: 1.1; stroke-dasharray: 3 4 }
.own-loss { fill: #ec6a52 }
.pen-loss { fill: #8dbde8 }
.missed { fill: #d9a21b }
.faint { fill-opacity: .45 }
.cell { font-size: 10px; fill: #123a5e }
path.first { stroke: #79ad3c }
path.second { stroke: #14878c }
path.mature { stroke: #6b4c9a }
text.first { fill: #587f2a }
text.second { fill: #14878c }
text.mature { fill: #6b4c9a }
</style>
