<!doctype html>
<html lang="en">
<head>
  <meta charset="utf-8">
  <meta name="viewport" content="width=device-width, initial-scale=1">
  <title>When to Order Water</title>
  <meta name="description" content="Estimate the moisture left in a field, and turn it into a canal order.">
  %SCRIPTS%
  %STYLES%
</head>
<body></body>
</html>
