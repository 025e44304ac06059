<!doctype html>
<html lang="en">
<head>
  <meta charset="utf-8">
  <meta name="viewport" content="width=device-width, initial-scale=1">
  <title>Shake the Apple Tree</title>
  <meta name="description" content="Grab a bough, and find the rhythm that loosens one branch's apples.">
  <link rel="icon" href="/apple.svg">
  %SCRIPTS%
  %STYLES%
</head>
<body></body>
</html>
