<!doctype html>
<html lang="en">
<head>
  <meta charset="utf-8">
  <meta name="viewport" content="width=device-width, initial-scale=1">
  <meta name="description" content="Spend a short morning sniffing and digging for truffles, on a map of shifting odds.">
  <meta name="theme-color" content="#16211a">
  <link rel="icon" href="snout.svg">
  <title>The Pig’s Best Guess</title>
  %SCRIPTS%
  %STYLES%
</head>
<body></body>
</html>
