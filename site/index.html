<!doctype html>
<html lang="en">
<head>
  <meta charset="utf-8">
  <meta name="viewport" content="width=device-width, initial-scale=1">
  <title>Loops That Snap Tight</title>
  <meta name="description" content="Draw a loose loop among pegs, and watch it snap taut like a rubber band.">
  <meta name="theme-color" content="#0a0912">
  <link rel="icon" href="/icon.svg">
  %SCRIPTS%
  %STYLES%
</head>
<body></body>
</html>
