<!doctype html>
<html lang="en">
<head>
  <meta charset="utf-8">
  <meta name="viewport" content="width=device-width, initial-scale=1">
  <title>Turn the Tune Over</title>
  <meta name="description" content="Flip melody tiles backward or upside down, and fit them above a bass line.">
  <meta name="theme-color" content="#0b0d24">
  <link rel="icon" href="/icon.svg">
  %SCRIPTS%
  %STYLES%
</head>
<body></body>
</html>
