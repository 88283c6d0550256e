<!doctype html>
<html lang="en">
<head>
  <meta charset="utf-8">
  <meta name="viewport" content="width=device-width, initial-scale=1">
  <title>The Dribbling Spout</title>
  <meta name="description" content="Pour tea exactly to the line, from homemade pots that dribble.">
  %SCRIPTS%
  %STYLES%
</head>
<body></body>
</html>
