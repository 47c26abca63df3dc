<!doctype html>
<html lang="en">
<head>
  <meta charset="utf-8">
  <meta name="viewport" content="width=device-width, initial-scale=1">
  <title>Gears Around Any Shape</title>
  <meta name="description" content="Draw a lumpy loop and it grows teeth, so that a little wheel can roll around it and spin out a lacy border.">
  <link rel="icon" href="/icon.svg" type="image/svg+xml">
  %SCRIPTS%
  %STYLES%
</head>
<body></body>
</html>
