<!doctype html>
<html lang="en">
<head>
  <meta charset="utf-8">
  <meta name="viewport" content="width=device-width, initial-scale=1">
  <meta name="description" content="A word game. Vowels lean back and consonants lean forward, so spell in time with the swing.">
  <title>Pumping the Swing</title>
  %SCRIPTS%
  %STYLES%
</head>
<body></body>
</html>
