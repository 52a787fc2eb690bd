<!doctype html>
<html lang="en" class="light">
<head>
  <meta charset="utf-8">
  <meta name="viewport" content="width=device-width, initial-scale=1">
  <title>Who Left the Queue</title>
  <meta name="description" content="A detective puzzle. Ask who stood in line with whom, and find the one who slipped away.">
  <meta name="theme-color" content="#1d2440">
  %SCRIPTS%
  %STYLES%
</head>
<body></body>
</html>
