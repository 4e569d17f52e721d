<!doctype html>
<html lang="en">
<head>
  <meta charset="utf-8">
  <meta name="viewport" content="width=device-width, initial-scale=1">
  <title>Lemma Status Board</title>
  <meta name="description" content="A board of lemmas that works out which are established and which rest on hope.">
  %SCRIPTS%
  %STYLES%
</head>
<body></body>
</html>
