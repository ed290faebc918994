<!doctype html>
<html lang="en">
<head>
  <meta charset="utf-8">
  <meta name="viewport" content="width=device-width, initial-scale=1">
  <title>Follow the Flood Loss</title>
  <meta name="description" content="Follow the cost of one flood through layers of reinsurance, and see where it rests if a company fails.">
  %SCRIPTS%
  %STYLES%
</head>
<body></body>
</html>
