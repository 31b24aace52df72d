.lid .glaze { fill: var(--lid) }
.bowl .glaze { fill: var(--bowl) }
.foot { fill: #c9b08e }
.slip { fill: var(--cream); opacity: 0.85 }
.shade { fill: #30140022 }
.gleam { fill: none; stroke: #fff9; stroke-width: 1.8; stroke-linecap: round }

text { fill: var(--stamp); font-size: 14px; font-weight: 700; text-anchor: middle }
