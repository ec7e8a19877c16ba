<!doctype html>
<html lang="en">
<head>
  <meta charset="utf-8">
  <meta name="viewport" content="width=device-width, initial-scale=1">
  <title>The Tangled Patch Room</title>
  <meta name="description" content="A word puzzle. Four words go into a tangle of cables, and you work out the four that come out.">
  <meta name="theme-color" content="#0d1218">
  <link rel="icon" href="/icon.svg">
  %SCRIPTS%
  %STYLES%
</head>
<body></body>
</html>
