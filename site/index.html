<!doctype html>
<html lang="en">
<head>
  <meta charset="utf-8">
  <meta name="viewport" content="width=device-width, initial-scale=1">
  <title>Dumpling Pot Dice</title>
  <meta name="description" content="A dice game that keeps boiling. Scoop numbered dumplings into bowls before they burst.">
  <link rel="icon" href="/icon.svg">
  %SCRIPTS%
  %STYLES%
</head>
<body></body>
</html>
