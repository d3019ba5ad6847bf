<!doctype html>
<html lang="en">
<head>
  <meta charset="utf-8">
  <meta name="viewport" content="width=device-width, initial-scale=1">
  <title>The Dripping Grotto</title>
  <meta name="description" content="Grow a cave where one trickle divides into drips that play everything they land on.">
  <meta name="theme-color" content="#070b14">
  <link rel="icon" href="/icon.svg">
  %SCRIPTS%
  %STYLES%
</head>
<body></body>
</html>
