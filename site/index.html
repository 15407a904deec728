<!doctype html>
<html lang="en">
<head>
  <meta charset="utf-8">
  <meta name="viewport" content="width=device-width, initial-scale=1">
  <title>Seesaws That Sort Marbles</title>
  <meta name="description" content="A puzzle: hang seesaws between marble lanes so that any order comes out sorted, even when one sticks.">
  <link rel="icon" href="/icon.svg">
  %SCRIPTS%
  %STYLES%
</head>
<body></body>
</html>
