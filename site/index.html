<!doctype html>
<html lang="en">
<head>
  <meta charset="utf-8">
  <meta name="viewport" content="width=device-width, initial-scale=1">
  <title>Draw Your Own Thunder</title>
  <meta name="description" content="Draw a bolt of lightning, choose where to stand, and hear the thunder that its shape makes.">
  <meta name="theme-color" content="#070912">
  <link rel="icon" href="/icon.svg">
  %SCRIPTS%
  %STYLES%
</head>
<body></body>
</html>
