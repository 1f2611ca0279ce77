<!doctype html>
<html lang="en">
<head>
  <meta charset="utf-8">
  <meta name="viewport" content="width=device-width, initial-scale=1">
  <title>Chocolate Test Strip Key</title>
  <meta name="description" content="Find a tempering fault from one test strip, with the checks that destroy it saved for last.">
  %SCRIPTS%
  %STYLES%
</head>
<body></body>
</html>
