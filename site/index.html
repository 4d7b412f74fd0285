<!doctype html>
<html lang="en">
<head>
  <meta charset="utf-8">
  <meta name="viewport" content="width=device-width, initial-scale=1">
  <title>The Measuring Urn</title>
  <meta name="description" content="A pottery puzzle. Stack and flip rings into an urn where every jug stops exactly on a painted line.">
  <link rel="icon" href="/urn.svg">
  %SCRIPTS%
  %STYLES%
</head>
<body></body>
</html>
