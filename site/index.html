<!doctype html>
<html lang="en">
<head>
  <meta charset="utf-8">
  <meta name="viewport" content="width=device-width, initial-scale=1">
  <meta name="description" content="Cut a temple front out of a canyon wall, using the falling rubble as your only scaffolding.">
  <meta name="theme-color" content="#281a17">
  <link rel="icon" href="/icon.svg">
  <title>Carve From the Top</title>
  %SCRIPTS%
  %STYLES%
</head>
<body></body>
</html>
