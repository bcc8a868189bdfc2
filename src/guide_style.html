<style>
  @page { margin: 12mm }
  body { font: 11pt/1.4 sans-serif; color: #000; background: #fff }
  section { width: 182mm; margin: 0 auto 10mm; break-inside: avoid }
  section + section { break-before: page }
  header { display: flex; justify-content: space-between; gap: 6mm; margin-bottom: 4mm }
  h1 { font-size: 18pt; margin: 0 0 2mm; overflow-wrap: anywhere }
  p { margin: 0 0 2mm; overflow-wrap: anywhere }
  figure { margin: 0; font-size: 9pt }
  svg { display: block; outline: 0.3mm solid #000 }
  .raised { fill: #555 }
  .cut { fill: none; stroke: #000; stroke-width: 0.07 }
  .thin { fill: #ff2fd0; stroke: #fff; stroke-width: 0.1 }
  .lines { fill: none; stroke: #aaa; stroke-width: 0.03 }
  @media print { section { margin-bottom: 0 } }
</style>
