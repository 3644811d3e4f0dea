<!doctype html>
<html lang="en">
<head>
  <meta charset="utf-8">
  <meta name="viewport" content="width=device-width, initial-scale=1">
  <title>Who Started It</title>
  <meta name="description" content="Turn a circular quarrel to choose where it begins, and see the same six deeds become attacks, revenge or remarkable patience.">
  <link rel="icon" href="/icon.svg">
  %SCRIPTS%
  %STYLES%
</head>
<body></body>
</html>
