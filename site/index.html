<!doctype html>
<html lang="en">
<head>
  <meta charset="utf-8">
  <meta name="viewport" content="width=device-width, initial-scale=1">
  <title>Halfway to the Lettuce</title>
  <meta name="description" content="A logic puzzle: deduce which lettuce tempted a snail each day.">
  <link rel="icon" href="/lettuces/romaine.svg">
  %SCRIPTS%
  %STYLES%
</head>
<body></body>
</html>
