<!doctype html>
<html lang="en">
<meta charset="utf-8">
<meta name="viewport" content="width=device-width, initial-scale=1">
<style>
  body { font: 15px/1.4 system-ui, sans-serif; margin: 2rem; color: #1c1c1c; }
  table { border-collapse: collapse; table-layout: fixed; width: 100%; min-width: 60rem; }
  th, td { padding: 0.3rem 0.6rem; text-align: left; overflow-wrap: anywhere; }
  th { position: sticky; top: 0; background: #e8ebee; }
  td { border-bottom: 1px solid #ddd; vertical-align: top; }
  .narrow { width: 6rem; }
  .date { width: 9rem; }
  .late { background: #fde8e6; color: #8c1d12; font-weight: 600; }
  .sign-out { float: right; }
</style>
