<!doctype html>
<html lang="en">
<head>
  <meta charset="utf-8">
  <meta name="viewport" content="width=device-width, initial-scale=1">
  <title>Reading Notes on the Staff</title>
  <meta name="description" content="A note reading drill that works out why you played a wrong note, and writes the next phrase to suit.">
  <link rel="icon" href="./icon.svg" type="image/svg+xml">
  %SCRIPTS%
  %STYLES%
</head>
<body></body>
</html>
