<!doctype html>
<html lang="en">
<head>
  <meta charset="utf-8">
  <meta name="viewport" content="width=device-width, initial-scale=1">
  <title>Rally with a Sleeping Passenger</title>
  <meta name="description" content="A quiet puzzle in chalk. The ball flies straight while the ship rolls everything else around beneath it.">
  <meta name="theme-color" content="#20292d">
  <link rel="icon" href="/icon.svg">
  %SCRIPTS%
  %STYLES%
</head>
<body></body>
</html>
