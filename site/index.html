<!doctype html>
<html lang="en">
<head>
  <meta charset="utf-8">
  <meta name="viewport" content="width=device-width, initial-scale=1">
  <title>Storm Sample Bottle Guide</title>
  <meta name="description" content="Calls each sample bottle during a storm, then leads the mixing of one flow-weighted sample.">
  <meta name="theme-color" content="#10293a">
  <link rel="icon" href="/icon.svg">
  %SCRIPTS%
  %STYLES%
</head>
<body></body>
</html>
