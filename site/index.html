<!doctype html>
<html lang="en">
<head>
  <meta charset="utf-8">
  <meta name="viewport" content="width=device-width, initial-scale=1">
  <title>A Garden of Singing Reeds</title>
  <meta name="description" content="Breed and tend hollow reeds that sound in the wind, and grow a chord that no key or string can play.">
  <link rel="icon" href="icon.svg">
  %SCRIPTS%
  %STYLES%
</head>
<body></body>
</html>
