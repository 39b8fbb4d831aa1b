<!doctype html>
<html lang="en">
<head>
  <meta charset="utf-8">
  <meta name="viewport" content="width=device-width, initial-scale=1">
  <title>Bath Wrinkles</title>
  <meta name="description" content="Pinch, push and twist a giant soaked fingertip, and press prints of its wrinkles.">
  <meta name="theme-color" content="#082730">
  <link rel="icon" href="/icon.svg">
  %SCRIPTS%
  %STYLES%
</head>
<body></body>
</html>
