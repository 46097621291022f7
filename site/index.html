<!doctype html>
<html lang="en">
<head>
  <meta charset="utf-8">
  <meta name="viewport" content="width=device-width, initial-scale=1">
  <title>Satellite Pass Prompter</title>
  <meta name="description" content="Calls antenna moves and Doppler tuning through an amateur satellite pass, and fits your jobs into its strongest part.">
  %SCRIPTS%
  %STYLES%
</head>
<body></body>
</html>
