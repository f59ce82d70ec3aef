<!doctype html>
<html lang="en">
<head>
  <meta charset="utf-8">
  <meta name="viewport" content="width=device-width, initial-scale=1">
  <title>Finishing a Close Bore</title>
  <meta name="description" content="A timed process sheet for the last passes on a bore.">
  %SCRIPTS%
  %STYLES%
</head>
<body></body>
</html>
