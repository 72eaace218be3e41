<style>
text { font-family: Georgia, "DejaVu Serif", serif; fill: #2b3a28 }
svg { font-size: 19px }
.title { font-size: 38px }
.rank { fill: #b4552d }
.order { font-size: 22px; word-spacing: 3px }
.note { font-size: 17px; fill: #5f6b58 }
.small { font-size: 14px; fill: #5f6b58 }
.caption, .ring { text-anchor: middle }
.ring text { font-family: sans-serif }
.paper { fill: #fcfaf4 }
.grass { fill: #4d7c45 }
.sand { fill: #ecdcb4 }
.accent { fill: #b4552d }
.walk { fill: none; stroke: #ecdcb4 }
.rosette { fill: #dcc590 }
.trace { fill: none; stroke: #4d7c45; stroke-width: 2.5 }
.rule { fill: none; stroke: #d9d5c4 }
</style>
