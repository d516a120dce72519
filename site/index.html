<!doctype html>
<html lang="en">
<head>
  <meta charset="utf-8">
  <meta name="viewport" content="width=device-width, initial-scale=1">
  <title>The Soggy Bowling Sheet</title>
  <meta name="description" content="A logic puzzle. Recover every roll on a bowling team's ruined score sheet.">
  <link rel="icon" href="/icon.svg">
  %SCRIPTS%
  %STYLES%
</head>
<body></body>
</html>
