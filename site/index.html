<!doctype html>
<html lang="en">
<head>
  <meta charset="utf-8">
  <meta name="viewport" content="width=device-width, initial-scale=1">
  <title>The Impossible Hailstone</title>
  <meta name="description" content="Watch hail bounce down an ice citadel, and catch the one stone that breaks the laws of motion.">
  <meta name="theme-color" content="#060c1f">
  <link rel="icon" href="/icon.svg" type="image/svg+xml">
  %SCRIPTS%
  %STYLES%
</head>
<body></body>
</html>
