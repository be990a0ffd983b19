<!doctype html>
<html lang="en">
<head>
  <meta charset="utf-8">
  <meta name="viewport" content="width=device-width, initial-scale=1">
  <title>Three Herds, One Rain</title>
  <meta name="description" content="Guide zebras, wildebeest and gazelles after the rain, by opening water on a small reserve.">
  %SCRIPTS%
  %STYLES%
</head>
<body></body>
</html>
