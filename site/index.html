<!doctype html>
<html lang="en">
<head>
  <meta charset="utf-8">
  <meta name="viewport" content="width=device-width, initial-scale=1">
  <title>Outline Unrolled</title>
  <meta name="description" content="Straighten a lettering outline into a graph of curvature, and find its kinks, flat spots and mismatched corners.">
  <link rel="icon" href="/icon.svg">
  %SCRIPTS%
  %STYLES%
</head>
<body></body>
</html>
