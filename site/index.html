<!doctype html>
<html lang="en">
<head>
  <meta charset="utf-8">
  <meta name="viewport" content="width=device-width, initial-scale=1">
  <title>Placing Dates Among Anchors</title>
  <meta name="description" content="A chronology drill that finds the schools you have shifted, and rebuilds them around dates you know.">
  <link rel="icon" href="icon.svg">
  %SCRIPTS%
  %STYLES%
</head>
<body></body>
</html>
