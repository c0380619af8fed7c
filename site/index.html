<!doctype html>
<html lang="en">
<head>
  <meta charset="utf-8">
  <meta name="viewport" content="width=device-width, initial-scale=1">
  <meta name="description" content="A rhythm game. Climb to a beat that seems to speed up forever.">
  <meta name="theme-color" content="#0d0c24">
  <link rel="icon" href="/icon.svg">
  <title>The Endless Accelerating Stair</title>
  %SCRIPTS%
  %STYLES%
</head>
<body></body>
</html>
