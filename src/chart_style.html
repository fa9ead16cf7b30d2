<style>
body { font: 14px/1.4 system-ui, sans-serif; color: #1b1f24; max-width: 72em; margin: 2em auto; padding: 0 1em; }
h2 { margin: 2em 0 0.5em; break-after: avoid; }
table { border-collapse: collapse; width: 100%; }
th, td { text-align: left; vertical-align: top; padding: 0.3em 0.7em; border-bottom: 1px solid #d0d7de; }
thead th { border-bottom: 2px solid #1b1f24; }
tr { break-inside: avoid; }
.keys { font: bold 1em/1.4 ui-monospace, monospace; white-space: nowrap; }
.number { white-space: nowrap; }
.topic { background: #e7eef7; font-weight: bold; break-after: avoid; }
.inside { padding-left: 2em; }
.index { columns: 20em; list-style: none; padding: 0; }
.index li { display: flex; justify-content: space-between; gap: 1em; border-bottom: 1px dotted #d0d7de; break-inside: avoid; }
@media print { body { font-size: 10pt; margin: 0; max-width: none; } }
</style>
