<!doctype html>
<html lang="en">
<head>
  <meta charset="utf-8">
  <meta name="viewport" content="width=device-width, initial-scale=1">
  <meta name="description" content="Build the retries, notices and suspensions that follow a failed payment, and see what they do to customers.">
  <title>Failed Payment Retry Rules</title>
  %SCRIPTS%
  %STYLES%
</head>
<body></body>
</html>
