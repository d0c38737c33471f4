<!doctype html>
<html lang="en">
<head>
  <meta charset="utf-8">
  <meta name="viewport" content="width=device-width, initial-scale=1">
  <title>Does This Change Reach</title>
  <meta name="description" content="Follow a changed requirement through its designs, safeguards and tests, one link at a time.">
  %SCRIPTS%
  %STYLES%
</head>
<body></body>
</html>
