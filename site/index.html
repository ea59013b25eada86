<!doctype html>
<html lang="en">
<head>
  <meta charset="utf-8">
  <meta name="viewport" content="width=device-width, initial-scale=1">
  <title>The Giant's Needle</title>
  <meta name="description" content="A one-button game. Twist a frayed ship's rope until its strands line up with a giant's needle, and let go before it kinks.">
  <meta name="theme-color" content="#12142b">
  <link rel="icon" href="icon.svg">
  %SCRIPTS%
  %STYLES%
</head>
<body></body>
</html>
