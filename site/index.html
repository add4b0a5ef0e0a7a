<!doctype html>
<html lang="en">
<head>
  <meta charset="utf-8">
  <meta name="viewport" content="width=device-width, initial-scale=1">
  <title>The Sound of Doubling</title>
  <meta name="description" content="Hear a growing quantity as an endlessly rising tone, with one octave and one bell for each doubling.">
  %SCRIPTS%
  %STYLES%
</head>
<body></body>
</html>
