<!doctype html>
<html lang="en" class="light">
<head>
  <meta charset="utf-8">
  <meta name="viewport" content="width=device-width, initial-scale=1">
  <title>Use Up the Bad Luck</title>
  <meta name="description" content="A dice game for sulkers. Each face comes up only once until all six are spent, so waste your bad rolls on toast.">
  <link rel="icon" href="/icon.svg" type="image/svg+xml">
  %SCRIPTS%
  %STYLES%
</head>
<body></body>
</html>
