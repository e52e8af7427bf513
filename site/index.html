<!doctype html>
<html lang="en">
<head>
  <meta charset="utf-8">
  <meta name="viewport" content="width=device-width, initial-scale=1">
  <title>The Vanishing Forecaster</title>
  <meta name="description" content="A logic puzzle. Paint the three layers of a weather broadcast from four test shots, each with one color turned see-through.">
  <link rel="icon" href="/icon.svg">
  %SCRIPTS%
  %STYLES%
</head>
<body></body>
</html>
