<!doctype html>
<html lang="en">
<head>
  <meta charset="utf-8">
  <meta name="viewport" content="width=device-width, initial-scale=1">
  <title>Watch Back Engraving Proof</title>
  <meta name="description" content="Lay out a dedication round the screws and markings of a watch back, and get a proof and measurements.">
  %SCRIPTS%
  %STYLES%
</head>
<body></body>
</html>
