<!doctype html>
<html lang="en">
<head>
  <meta charset="utf-8">
  <meta name="viewport" content="width=device-width, initial-scale=1">
  <meta name="description" content="Search a deep field of galaxies for the arcs, rings and twins that give away invisible masses.">
  <meta name="theme-color" content="#020308">
  <title>Galaxies Bent by Gravity</title>
  %SCRIPTS%
  %STYLES%
</head>
<body></body>
</html>
