<!doctype html>
<html lang="en">
<head>
  <meta charset="utf-8">
  <meta name="viewport" content="width=device-width, initial-scale=1">
  <title>Older or Actually Sicker</title>
  <meta name="description" content="Split the gap between two regions’ hospital admission rates into age mix and what remains.">
  %SCRIPTS%
  %STYLES%
</head>
<body></body>
</html>
