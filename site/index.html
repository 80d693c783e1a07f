<!doctype html>
<html lang="en">
<head>
  <meta charset="utf-8">
  <meta name="viewport" content="width=device-width, initial-scale=1">
  <title>Night Train Harmonica</title>
  <meta name="description" content="Learn the blues harmonica in the top bunk of a sleeper car. Bend notes, cup your hands and retune the reeds.">
  <meta name="theme-color" content="#0d1020">
  <link rel="icon" href="/icon.svg">
  %SCRIPTS%
  %STYLES%
</head>
<body></body>
</html>
