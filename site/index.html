<!doctype html>
<html lang="en">
<head>
  <meta charset="utf-8">
  <meta name="viewport" content="width=device-width, initial-scale=1">
  <title>Mark the Table’s Parts</title>
  <meta name="description" content="Label the headings, values, totals and footnotes of a report’s table, and get one tidy record for every value.">
  <link rel="icon" href="/icon.svg">
  %SCRIPTS%
  %STYLES%
</head>
<body></body>
</html>
