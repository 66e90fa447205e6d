<!doctype html>
<html lang="en">
<head>
  <meta charset="utf-8">
  <meta name="viewport" content="width=device-width, initial-scale=1">
  <meta name="description" content="Plan your vegetable beds week by week, without crowding them or repeating a family.">
  <link rel="icon" href="/icon.svg">
  <title>Vegetable Beds Through Summer</title>
  %SCRIPTS%
  %STYLES%
</head>
<body></body>
</html>
