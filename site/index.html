<!doctype html>
<html lang="en">
<head>
  <meta charset="utf-8">
  <meta name="viewport" content="width=device-width, initial-scale=1">
  <title>The Parrot Denies Everything</title>
  <meta name="description" content="Keep a parrot who collects your remarks, practices them in private and splices them together at the worst moment.">
  <link rel="icon" href="/icon.svg">
  %SCRIPTS%
  %STYLES%
</head>
<body></body>
</html>
