<!doctype html>
<html lang="en">
<head>
  <meta charset="utf-8">
  <meta name="viewport" content="width=device-width, initial-scale=1">
  <title>Snapshots From a Kite</title>
  <meta name="description" content="A puzzle: rebuild a map from tiny aerial photographs that a spinning camera took.">
  <link rel="icon" href="/kite.svg">
  %SCRIPTS%
  %STYLES%
</head>
<body></body>
</html>
