<!doctype html>
<html lang="en">
<head>
  <meta charset="utf-8">
  <meta name="viewport" content="width=device-width, initial-scale=1">
  <meta name="description" content="A betting duel against a herd of triceratops whose bluffing habits are inherited.">
  <title>Horns and Bluster</title>
  %SCRIPTS%
  %STYLES%
</head>
<body></body>
</html>
