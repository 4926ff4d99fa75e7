<!doctype html>
<html lang="en">
<head>
  <meta charset="utf-8">
  <meta name="viewport" content="width=device-width, initial-scale=1">
  <title>Mine Land Recovery</title>
  <meta name="description" content="Are native plants returning to a closed mine? Lasso survey plots, and compare them fairly with undisturbed bush.">
  %SCRIPTS%
  %STYLES%
</head>
<body></body>
</html>
