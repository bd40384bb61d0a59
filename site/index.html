<!doctype html>
<html lang="en">
<head>
  <meta charset="utf-8">
  <meta name="viewport" content="width=device-width, initial-scale=1">
  <title>Working the Sheep Yards</title>
  <meta name="description" content="Sort lambs from ewes, using only where you stand and when you step back.">
  %SCRIPTS%
  %STYLES%
</head>
<body></body>
</html>
