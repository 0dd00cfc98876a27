<!doctype html>
<html lang="en">
<head>
  <meta charset="utf-8">
  <meta name="viewport" content="width=device-width, initial-scale=1">
  <title>Sounding the Delta</title>
  <meta name="description" content="Feel your way through a muddy delta with a weighted line, and chart its channels.">
  %SCRIPTS%
  %STYLES%
</head>
<body></body>
</html>
