<!doctype html>
<html lang="en">
<head>
  <meta charset="utf-8">
  <meta name="viewport" content="width=device-width, initial-scale=1">
  <meta name="description" content="Help a pair of choughs to raise four uneven chicks, and find out which one is bluffing.">
  <link rel="icon" href="/gape.svg">
  <title>Four Red Gapes</title>
  %SCRIPTS%
  %STYLES%
</head>
<body></body>
</html>
