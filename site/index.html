<!doctype html>
<html lang="en">
<head>
  <meta charset="utf-8">
  <meta name="viewport" content="width=device-width, initial-scale=1">
  <title>Comet Brightness Diary</title>
  <meta name="description" content="A nightly log that turns comparisons with nearby stars into a comet’s brightness curve.">
  <link rel="icon" href="/comet.svg">
  %SCRIPTS%
  %STYLES%
</head>
<body></body>
</html>
