<style>
  body { font-family: sans-serif; max-width: 60em; margin: 2em auto; padding: 0 1em; }
  svg { max-width: 100%; height: auto; }
  table { border-collapse: collapse; margin: 1em 0; }
  th, td { border: 1px solid #bbb; padding: 0.25em 0.6em; text-align: right; }
  th { background: #f2f2f2; }
  h2 { break-after: avoid; }
  .bar { display: block; width: 28em; max-width: none; height: 1em; border: 1px solid #888; }
  .bar rect { fill: #2e7d32; stroke: #2e7d32; stroke-width: 0.5; }
  .warning { color: #b71c1c; font-weight: bold; }
</style>
