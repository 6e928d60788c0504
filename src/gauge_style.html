<style>
@page { margin: 9mm }
body { margin: 0; font: 10pt sans-serif }
section { width: 190mm; break-inside: avoid }
section + section { break-before: page }
h1 { margin: 0; font-size: 16pt }
svg { display: block; font-size: 3.2px }
line, circle, path { fill: none; stroke: black; stroke-width: 0.25 }
.fixed { stroke: #999; stroke-width: 1 }
</style>
