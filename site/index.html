<!doctype html>
<html lang="en">
<head>
  <meta charset="utf-8">
  <meta name="viewport" content="width=device-width, initial-scale=1">
  <title>Valve Shim Swap Sheet</title>
  <link rel="icon" href="./shim.svg">
  %SCRIPTS%
  %STYLES%
</head>
<body></body>
</html>
