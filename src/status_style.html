<style>
  :root { color-scheme: light dark; }
  body { font: 16px/1.5 system-ui, sans-serif; max-width: 56rem; margin: 2rem auto; padding: 0 1rem; }
  table { border-collapse: collapse; width: 100%; }
  th, td { text-align: left; padding: 0.4rem 1rem 0.4rem 0; border-bottom: 1px solid #8884; }
  h2 { margin: 2.5rem 0 0.5rem; }
  h3, h4 { margin: 1rem 0 0.25rem; }
  ul { margin: 0; }
  code { overflow-wrap: anywhere; }
  .quiet { color: #777; font-weight: normal; font-size: 0.9rem; }
  .current { color: #1a8a3c; }
  .working { color: #2f74d0; }
  .waiting { color: #b57500; }
  .stuck { color: #d8372f; }
</style>
