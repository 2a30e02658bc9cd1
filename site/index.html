<!doctype html>
<html lang="en">
<head>
  <meta charset="utf-8">
  <meta name="viewport" content="width=device-width, initial-scale=1">
  <title>Reading Back a Lace Row</title>
  <meta name="description" content="A drill for lace knitters: find the first slip in a row, and trace a wrong count to its cause.">
  %SCRIPTS%
  %STYLES%
</head>
<body></body>
</html>
