<!doctype html>
<html lang="en">
<head>
  <meta charset="utf-8">
  <meta name="viewport" content="width=device-width, initial-scale=1">
  <meta name="description" content="A puzzle of chain drives. Deduce every sprocket’s teeth from a few shaft speeds.">
  <link rel="icon" href="icon.svg">
  <title>Teeth on Every Sprocket</title>
  %SCRIPTS%
  %STYLES%
</head>
<body></body>
</html>
