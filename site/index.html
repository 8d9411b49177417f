<!doctype html>
<html lang="en">
<head>
  <meta charset="utf-8">
  <meta name="viewport" content="width=device-width, initial-scale=1">
  <meta name="description" content="Fire a ribbon of very slow light into turning mirrors, and fill a ruby.">
  <title>Slow Light for a Ruby</title>
  <link rel="icon" href="/ruby.svg">
  %SCRIPTS%
  %STYLES%
</head>
<body></body>
</html>
