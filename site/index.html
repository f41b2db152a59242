<!doctype html>
<html lang="en">
<head>
  <meta charset="utf-8">
  <meta name="viewport" content="width=device-width, initial-scale=1">
  <title>Mirror Check</title>
  <meta name="description" content="Check an Arabic screen against the mirror image of its left-to-right original.">
  %SCRIPTS%
  %STYLES%
</head>
<body></body>
</html>
