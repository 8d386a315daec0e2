<!doctype html>
<html lang="en">
<head>
  <meta charset="utf-8">
  <meta name="viewport" content="width=device-width, initial-scale=1">
  <title>The Mill That Never Stops</title>
  <meta name="description" content="A logic puzzle: rebuild a mill’s repeating duty roster from skills, rest rules and handovers.">
  <link rel="icon" href="icon.svg">
  %SCRIPTS%
  %STYLES%
</head>
<body></body>
</html>
