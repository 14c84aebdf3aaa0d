<!doctype html>
<html lang="en">
<head>
  <meta charset="utf-8">
  <meta name="viewport" content="width=device-width, initial-scale=1">
  <title>Measuring Out the Months</title>
  <meta name="description" content="A puzzle: lengthen, shorten and insert months until every festival has its moon.">
  %SCRIPTS%
  %STYLES%
</head>
<body></body>
</html>
