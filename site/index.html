<!doctype html>
<html lang="en">
<head>
  <meta charset="utf-8">
  <meta name="viewport" content="width=device-width, initial-scale=1">
  <meta name="description" content="Adds a month's overlapping outages into one honest total, and works out the service credits due.">
  <link rel="icon" href="/icon.svg">
  <title>Downtime Added Up</title>
  %SCRIPTS%
  %STYLES%
</head>
<body></body>
</html>
