<style>
  @page { margin: 15mm; }
  body { font: 11pt/1.35 sans-serif; max-width: 180mm; margin: auto; }
  h2 { border-bottom: 1px solid; }
  h2, h3, .directions { break-after: avoid; }
  .page { break-before: page; }
  .trails { display: grid; grid-template-columns: 1fr 1fr; gap: 0 10mm; }
  .trail, .station, .slip { break-inside: avoid; }
  .time { text-align: right; padding-right: 1em; }
  .directions { font-weight: bold; margin-bottom: 0.2em; }
  .station ul { list-style: "\2610\a0"; margin-top: 0; }
  .slip { border: 1px dashed; margin-top: -1px; padding: 3mm 6mm; overflow-wrap: anywhere; }
  .slip h3 { margin: 0; font-size: 12pt; }
  .riddle { font-size: 18pt; text-align: center; margin: 4mm 0; }
  .slip footer { font-size: 8pt; text-align: right; }
</style>
