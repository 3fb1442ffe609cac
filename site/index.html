<!doctype html>
<html lang="en">
<head>
  <meta charset="utf-8">
  <meta name="viewport" content="width=device-width, initial-scale=1">
  <meta name="description" content="A backroom guide for a blind wine tasting, with a balanced order for every guest.">
  <title>Blind Tasting Pourer</title>
  %SCRIPTS%
  %STYLES%
</head>
<body></body>
</html>
