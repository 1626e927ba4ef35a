<!doctype html>
<html lang="en">
<head>
  <meta charset="utf-8">
  <meta name="viewport" content="width=device-width, initial-scale=1">
  <title>Trouble on Toast</title>
  <meta name="description" content="Scrape a traffic jam off the town and serve it for breakfast.">
  <link rel="icon" href="/icon.svg">
  %SCRIPTS%
  <script defer src="/needs_wasm.js"></script>
  %STYLES%
</head>
<body></body>
</html>
