<!doctype html>
<html lang="en">
<head>
  <meta charset="utf-8">
  <meta name="viewport" content="width=device-width, initial-scale=1">
  <title>Seismic Network Weak Points</title>
  <meta name="description" content="Draw a seismic network, and see which single failure would leave an area with too few stations reporting.">
  %SCRIPTS%
  %STYLES%
</head>
<body></body>
</html>
