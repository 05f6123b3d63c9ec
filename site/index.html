<!doctype html>
<html lang="en-GH">
<head>
  <meta charset="utf-8">
  <meta name="viewport" content="width=device-width, initial-scale=1">
  <meta name="description" content="A collector's weekly log that turns prices for heaps, bowls and tins into a steady food index.">
  <title>Market Price Round Book</title>
  <link rel="icon" href="/heap.svg">
  %SCRIPTS%
  %STYLES%
</head>
<body></body>
</html>
