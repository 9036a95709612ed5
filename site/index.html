<!doctype html>
<html lang="en">
<head>
  <meta charset="utf-8">
  <meta name="viewport" content="width=device-width, initial-scale=1">
  <title>Field Trip Dry Run</title>
  <meta name="description" content="Walk a field trip alone, and learn whether a whole class would make the bus home.">
  <link rel="icon" href="/icon.svg">
  %SCRIPTS%
  %STYLES%
</head>
<body></body>
</html>
