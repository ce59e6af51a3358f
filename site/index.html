<!doctype html>
<html lang="en">
<head>
  <meta charset="utf-8">
  <meta name="viewport" content="width=device-width, initial-scale=1">
  <title>Lizards That Never Repeat</title>
  <meta name="description" content="Draw on two diamond tiles, and see your marks spread over a floor that never repeats.">
  <meta name="theme-color" content="#0b1c22">
  <link rel="icon" href="icon.svg">
  %SCRIPTS%
  %STYLES%
</head>
<body></body>
</html>
