<!doctype html>
<html lang="en">
<head>
  <meta charset="utf-8">
  <meta name="viewport" content="width=device-width, initial-scale=1">
  <title>Down the Giant's Molar</title>
  <meta name="description" content="Swing a tiny dentist down a huge tooth, with one button and a limited rope.">
  <link rel="icon" href="/tooth.svg">
  %SCRIPTS%
  %STYLES%
</head>
<body></body>
</html>
