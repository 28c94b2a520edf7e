<!doctype html>
<html lang="en">
<head>
  <meta charset="utf-8">
  <meta name="viewport" content="width=device-width, initial-scale=1">
  <title>Jobs for the Weather Window</title>
  <meta name="description" content="Which offshore wind maintenance jobs can the crew start, finish and get home from within the forecast?">
  <link rel="icon" href="/icon.svg">
  %SCRIPTS%
  %STYLES%
</head>
<body></body>
</html>
