<!doctype html>
<html lang="en">
<head>
  <meta charset="utf-8">
  <meta name="viewport" content="width=device-width, initial-scale=1">
  <title>The Drummer Who Skipped</title>
  <meta name="description" content="Each drummer keeps a different prime count. Can you hear who left a stroke out?">
  <meta name="theme-color" content="#0e0b1c">
  <link rel="icon" href="icon.svg">
  %SCRIPTS%
  %STYLES%
</head>
<body></body>
</html>
