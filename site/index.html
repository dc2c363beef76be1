<!doctype html>
<html lang="en">
<head>
  <meta charset="utf-8">
  <meta name="viewport" content="width=device-width, initial-scale=1">
  <title>A Line Worth Climbing</title>
  <meta name="description" content="Draw a line up a cliff. It sprouts holds, and a small climber shows that they can be used.">
  %SCRIPTS%
  %STYLES%
</head>
<body></body>
</html>
