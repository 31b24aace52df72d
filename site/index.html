<!doctype html>
<html lang="en">
<head>
  <meta charset="utf-8">
  <meta name="viewport" content="width=device-width, initial-scale=1">
  <title>A Lid for Every Bowl</title>
  <meta name="description" content="Match twelve lids to twelve bowls, against a cupboard that keeps its answers awkward.">
  <link rel="icon" href="/icon.svg">
  %SCRIPTS%
  %STYLES%
</head>
<body></body>
</html>
