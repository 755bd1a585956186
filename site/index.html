<!doctype html>
<html lang="en">
<head>
  <meta charset="utf-8">
  <meta name="viewport" content="width=device-width, initial-scale=1">
  <title>Forest Corridor Planner</title>
  <meta name="description" content="Paint new woodland between forest remnants, and see which patches it links for which animals.">
  <link rel="icon" href="/animals/colobus.svg">
  %SCRIPTS%
  %STYLES%
</head>
<body></body>
</html>
