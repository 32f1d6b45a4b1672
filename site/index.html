<!doctype html>
<html lang="en">
<head>
  <meta charset="utf-8">
  <meta name="viewport" content="width=device-width, initial-scale=1">
  <title>Changing Horses at a Gallop</title>
  <meta name="description" content="Ride a mail relay without stopping. Draw alongside each fresh horse, match its speed and stride, and step across.">
  %SCRIPTS%
  %STYLES%
</head>
<body></body>
</html>
