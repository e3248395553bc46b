<style>
  :root { color-scheme: dark; accent-color: #4cc38a; }
  body { margin: 2vw; background: #11151a; color: #e8edf2; font: max(16px, 1.6vw) system-ui, sans-serif; }
  h1 { margin: 0 0 0.4em; font-size: 1.6em; }
  table { width: 100%; border-collapse: collapse; font-variant-numeric: tabular-nums; }
  th, td { padding: 0.3em 0.6em; border-bottom: 1px solid #2c343d; text-align: right; }
  th:first-child { text-align: left; overflow-wrap: anywhere; }
  caption { text-align: left; }
  caption, tr:first-child { color: #9aa7b4; }
  td { white-space: nowrap; }
  b { font-size: 1.4em; }
  progress { width: 14vw; }
  .warning { color: #ffb224; font-size: 1.4em; }
  #offline, #unsaved { padding: 1em; background: #8f1d1d; font-size: 1.6em; }
</style>
