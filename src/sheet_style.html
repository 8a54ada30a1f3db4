<style>
  body { font: 15px/1.45 system-ui, sans-serif; max-width: 52rem; margin: 2rem auto; padding: 0 1rem; }
  h2 { font-size: 1.1rem; margin-top: 1.6rem; }
  small { color: #555; white-space: nowrap; }
  table { border-collapse: collapse; width: 100%; }
  tr { break-inside: avoid; }
  th, td { border-bottom: 1px solid #ccc; padding: .4rem .6rem; text-align: left; vertical-align: top; }
  th:last-child, td:last-child { text-align: right; }
  .next { border-left: 4px solid #246; background: #f1f5f9; padding: .1rem 1rem; }
  .warning { color: #a00; font-weight: bold; }
</style>
