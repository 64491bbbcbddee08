<!doctype html>
<html lang="en">
<head>
  <meta charset="utf-8">
  <meta name="viewport" content="width=device-width, initial-scale=1">
  <title>Outage Evidence Marker</title>
  <meta name="description" content="Link causes to effects across your logs, and get an incident timeline that allows for disagreeing clocks.">
  <link rel="icon" href="/icon.svg">
  %SCRIPTS%
  %STYLES%
</head>
<body></body>
</html>
